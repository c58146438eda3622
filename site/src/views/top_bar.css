header {
  display: flex;
  align-items: center;
  gap: 0.25rem;
  padding: 0.5rem 1rem;
  border-bottom: 1px solid var(--border);
}

h1 {
  display: flex;
  align-items: center;
  gap: 0.5rem;
  margin: 0 0.5rem 0 0;
  color: var(--muted-foreground);
  font: 600 0.9rem var(--font-sans);
  letter-spacing: 0;
  white-space: nowrap;
}

.title { flex: 1; min-width: 0; font: 700 1.4rem var(--font-heading); text-overflow: ellipsis }
.title:not(:hover, :focus) { border-color: transparent; background: none; box-shadow: none }

@media (max-width: 760px) {
  header { flex-wrap: wrap; gap: 0; padding: 0.25rem 0.5rem }
  header :global(button) { padding-inline: 0.45rem }
  h1 { flex: 1; margin: 0 0.25rem }
  h1 span { position: absolute; clip-path: inset(50%) }
  .title { flex-basis: 100%; order: 1; padding-inline: 0.25rem; font-size: 1.15rem }
}
