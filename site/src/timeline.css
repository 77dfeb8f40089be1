.timeline { padding: 0; overflow: hidden }
.line { display: grid; grid-template-columns: clamp(9.5rem, 16vw, 13.5rem) 1fr }
.line + .line { border-top: 1px solid var(--border) }

.label {
  display: flex;
  flex-wrap: wrap;
  align-items: baseline;
  align-content: start;
  justify-content: space-between;
  column-gap: 0.5rem;
  padding: 0.2rem 0.5rem 0.2rem calc(0.25rem + var(--depth, 0) * 0.4rem);
  font-size: 0.8125rem;
  overflow-wrap: anywhere;
}

.hours { display: flex; color: var(--muted-foreground); font-size: 0.75rem }
.hour { flex: 1 1 0; height: 1.8rem; line-height: 1.8rem }

/* Each of these is one line high, and a number or a word that doesn't fit wraps out of sight. The
   empty box lets even the first one wrap. Cut short, a 10 would read as 1. */
.hour, .load, .bar { overflow: hidden; overflow-wrap: normal }
:is(.hour, .load, .bar)::before { content: ""; display: inline-block }

.track {
  position: relative;
  min-height: calc(1.625rem + var(--lanes) * 1.625rem);
  background: linear-gradient(to right, var(--border) 1px, transparent 1px) 0 0 / var(--hour) 100%;
  cursor: copy;
}
.track > * { position: absolute }
.track > :not(a) { pointer-events: none }

.load {
  top: 0.25rem;
  height: 1.125rem;
  min-width: 1px;
  clip-path: inset(0 min(1px, 25%) 0 0); /* a gap that leaves even the shortest its color */
  background: color-mix(in srgb, var(--load) 22%, var(--card));
  font-size: 0.75rem;
  line-height: 1.125rem;
  text-align: center;
}
.load.full, .load.over { background: color-mix(in srgb, var(--load) 45%, var(--card)); font-weight: 700 }

.bar {
  top: calc(1.5rem + var(--lane) * 1.625rem);
  height: 1.5rem;
  border-radius: 4px;
  background-color: var(--trade);
  color: var(--card);
  font-size: 0.75rem;
  font-weight: 600;
  line-height: 1.5rem;
  text-decoration: none;
  text-indent: 0.4rem;
}
.dot { white-space: nowrap } /* so that it goes with the description's first word */
.only-words { word-break: break-all }

.request { inset-block: 0 -1px; border-inline: 2px dashed var(--primary-text); background: color-mix(in srgb, var(--primary) 12%, transparent) }
.now { inset-block: 0 -1px; border-inline-start: 2px solid var(--over) }

.legend { gap: 0.25rem 1rem }
.legend i { display: inline-block; width: 1.1rem; height: 0.7rem; margin-inline-end: 0.35rem; border-radius: 2px }

/* On a phone each name goes above its row, so that the whole day fits. */
@media (max-width: 40rem) {
  .line { grid-template-columns: minmax(0, 1fr) }
  .label { padding-block: 0.25rem 0; font-weight: 600 }
  .label:empty { display: none }
  .hours { font-size: 0.6875rem }
}

/* On a small phone, a long day has room only for every other hour's number. */
@media (max-width: 24rem) {
  .hours:has(> :nth-child(17)) > :nth-child(even) { display: none }
  .hours:has(> :nth-child(17)) > :not(:last-child) { flex-grow: 2 }
}
