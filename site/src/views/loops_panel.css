.tally { display: flex; gap: 1rem; margin-top: 0.25rem; font-weight: 600 }
.tally span, .facts b { color: var(--accent-color) }

.loops { display: grid; grid-template-columns: minmax(0, 1fr); gap: 0.5rem; margin: 0; padding: 0; list-style: none }
.loop { border: 1px solid var(--border); border-radius: 0.75rem; background: var(--card) }
.summary { display: flex; align-items: start; gap: 0.75rem; width: 100%; padding: 0.75rem; border-radius: inherit; text-align: start }
.about { display: grid; gap: 0.15rem; overflow-wrap: anywhere }
.about small { color: var(--muted-foreground); font-size: 0.82rem }
.loop:hover, .loop.open { border-color: var(--accent-color) }
.loop.open { box-shadow: 0 0 0 1px var(--accent-color) }
