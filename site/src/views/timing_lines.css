.timing { display: grid; gap: 0.25rem; margin: -0.4rem 0 0; padding: 0 1rem }
.timing div { display: flex; align-items: baseline; justify-content: space-between; gap: 1rem }
dt { color: var(--foreground); font-size: 1rem }
dt small { margin-left: 0.5rem; color: var(--muted-foreground) }
dd { margin: 0; font-weight: 700; white-space: nowrap }
