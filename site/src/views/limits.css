.length {
  display: flex;
  align-items: center;
  gap: 0.75rem;
  color: var(--muted-foreground);
  white-space: nowrap;
}

input { flex: 1; min-width: 0 }
output { min-width: 4.25rem; color: var(--foreground); font-weight: 600; text-align: end }
