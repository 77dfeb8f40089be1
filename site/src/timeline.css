.timeline { padding: 0; overflow-x: auto }
.rows { min-width: 38rem }
.line { display: grid; grid-template-columns: clamp(9.5rem, 16vw, 13.5rem) 1fr }
.line + .line { border-top: 1px solid var(--border) }

.label {
  position: sticky;
  left: 0;
  z-index: 1;
  display: flex;
  flex-wrap: wrap;
  align-items: baseline;
  align-content: start;
  justify-content: space-between;
  column-gap: 0.5rem;
  padding: 0.2rem 0.5rem 0.2rem calc(0.25rem + var(--depth, 0) * 0.4rem);
  background: var(--card);
  font-size: 0.8125rem;
  overflow-wrap: anywhere;
}

.hours { display: flex; color: var(--muted-foreground); font-size: 0.75rem }
.hour { flex: 1 1 0; min-width: 0; padding-block: 0.35rem }

.track {
  position: relative;
  min-height: calc(1.625rem + var(--lanes) * 1.625rem);
  background: linear-gradient(to right, var(--border) 1px, transparent 1px) 0 0 / var(--hour) 100%;
  cursor: copy;
}
.track > * { position: absolute }
.track > :not(a) { pointer-events: none }

.load {
  top: 0.25rem;
  height: 1.125rem;
  border-inline-end: 1px solid var(--card);
  background: color-mix(in srgb, var(--load) 22%, var(--card));
  font-size: 0.75rem;
  line-height: 1.125rem;
  text-align: center;
  overflow: hidden;
}
.load.full, .load.over { background: color-mix(in srgb, var(--load) 45%, var(--card)); font-weight: 700 }

.bar {
  top: calc(1.5rem + var(--lane) * 1.625rem);
  height: 1.5rem;
  border-radius: 4px;
  background-color: var(--trade);
  color: var(--card);
  font-size: 0.75rem;
  font-weight: 600;
  line-height: 1.5rem;
  text-decoration: none;
  text-indent: 0.4rem;
  text-overflow: ellipsis;
  white-space: nowrap;
  overflow: hidden;
}

.request { inset-block: 0 -1px; border-inline: 2px dashed var(--primary-text); background: color-mix(in srgb, var(--primary) 12%, transparent) }
.now { inset-block: 0 -1px; border-inline-start: 2px solid var(--over) }

.legend { gap: 0.25rem 1rem }
.legend i { display: inline-block; width: 1.1rem; height: 0.7rem; margin-inline-end: 0.35rem; border-radius: 2px }

/* On a phone each name goes above its row, so that the whole day fits. */
@media (max-width: 40rem) {
  .rows { min-width: 0 }
  .line { grid-template-columns: minmax(0, 1fr) }
  .label { position: static; padding-block: 0.25rem 0; font-weight: 600 }
  .label:empty { display: none }
  .hours { font-size: 0.6875rem }
}
