.tomb-card { align-content: start }
header { flex-wrap: nowrap; align-items: start }
h2 { font-family: var(--font-heading); font-size: 1.35rem }
h2 a { color: inherit; text-decoration: none }
h2 a:hover { text-decoration: underline }
footer { margin-top: auto }

.head-count { display: grid; flex: none; justify-items: end; line-height: 1.1 }
.head-count strong { font-family: var(--font-heading); font-size: 2.25rem }
.head-count small { color: var(--muted-foreground) }

.occupancy { display: flex; align-items: end; gap: 2px; height: 4rem }
.occupancy i { flex: 1; min-height: 2px; border-radius: 2px 2px 0 0; background: var(--rock-edge) }
.occupancy .gone { background: var(--rock) }
.occupancy .current { background: var(--primary-text) }
.ends { margin-top: -0.75rem }
