.timing { margin-top: -0.4rem; padding: 0 1rem }
dl { display: grid; gap: 0.25rem; margin: 0 }
dl div { display: flex; align-items: baseline; justify-content: space-between; gap: 1rem }
dt { color: var(--foreground); font-size: 1rem }
dt small { margin-left: 0.5rem; color: var(--muted-foreground) }
dd { margin: 0; font-weight: 700; white-space: nowrap }
.turn { margin-top: 0.35rem; font: italic 700 1.1rem var(--font-heading) }
