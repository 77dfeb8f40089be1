.openings { max-height: min(30rem, 55dvh); overflow-y: auto }
.opening { display: grid; grid-template-columns: 8.5rem minmax(0, 1fr); align-items: center; padding: 0.3rem 0.25rem }
.opening + .opening { border-top: 1px solid var(--border) }
