.space-name { display: block; padding-inline-start: calc(var(--depth) * 0.5rem); font-weight: 600 }
@media (max-width: 40rem) {
  .space-name { padding: 0; font-size: 0.8125rem; white-space: normal }
}

.cell { display: grid; grid-template-columns: minmax(0, 1fr); gap: 0.2rem; font-size: 0.75rem }
.cell a { padding: 0.125rem 0.4rem; border-radius: 4px; text-decoration: none }

.peak { background: color-mix(in srgb, var(--load) 22%, transparent); color: inherit }
.peak.vacant { color: var(--muted-foreground) }
.peak.full, .peak.over { background: color-mix(in srgb, var(--load) 45%, transparent); font-weight: 700 }
.peak:hover { outline: 1px solid var(--primary-text) }

.job { display: grid; background-color: var(--trade); color: var(--card) }
.job > b { overflow: hidden; text-overflow: ellipsis; white-space: nowrap }
