.app { display: grid; grid-template: auto minmax(0, 1fr) / minmax(0, 1fr); height: 100dvh }

header { display: flex; align-items: center; gap: 0.25rem; padding: 0.5rem 1rem; border-bottom: 1px solid var(--border) }
h1 { display: flex; align-items: center; gap: 0.5rem; margin: 0 0.75rem 0 0; color: var(--muted-foreground); font: 600 0.9rem var(--font-sans); white-space: nowrap }
.title { flex: 1; min-width: 0; font: 700 1.4rem var(--font-heading); text-overflow: ellipsis }

.workspace, aside { display: flex; flex-direction: column; height: 100% }
.panel { display: grid; grid-template-columns: minmax(0, 1fr); align-content: start; gap: 1rem; flex: 1; padding: 1.25rem; overflow-y: auto }
.panel :global(h2) { font: 700 1.6rem / 1.2 var(--font-heading) }

@media (max-width: 760px) {
  header { padding-inline: 0.5rem }
  h1 { position: absolute; clip-path: inset(50%) }
  .title { font-size: 1.05rem }
}
