form {
  display: grid;
  grid-template-columns: minmax(0, 1fr);
  gap: 0.6rem;
  padding: 1rem;
  border: 1px solid var(--border);
  border-radius: 0.75rem;
  background: var(--card);
}

.line { display: flex; align-items: center; justify-content: space-between; gap: 0.5rem }
.line > input { flex: 1; min-width: 0 }
