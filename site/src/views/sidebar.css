aside { display: flex; flex-direction: column; height: 100% }
.topics { flex: none; padding: 0.25rem 1.25rem 0 }
.topics :global([role=tab]) { flex: 1; justify-content: center; font-weight: 600 }

.panel {
  display: grid;
  grid-template-columns: minmax(0, 1fr);
  align-content: start;
  gap: 1rem;
  flex: 1;
  padding: 1.25rem;
  overflow-y: auto;
}

.panel :global(h2) { font: 700 1.6rem / 1.2 var(--font-heading) }
