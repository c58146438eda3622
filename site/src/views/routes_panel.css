.group {
  display: flex;
  flex-wrap: wrap;
  gap: 0.4rem;
  padding: 0.1rem 0 0.1rem 0.85rem;
  border-left: 4px solid var(--accent-color);
}

.group h3 { width: 100%; color: var(--accent-color) }
.group button { max-width: 100%; white-space: normal; overflow-wrap: anywhere }
