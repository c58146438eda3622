.opening { display: flex; align-items: center; gap: 0.4rem; white-space: nowrap }
.opening select, .opening button { flex: none; width: auto }
.opening .start { flex: 1; min-width: 0; text-overflow: ellipsis }

.conclusion {
  color: var(--accent-color);
  font: 700 1.1rem / 1.3 var(--font-heading);
  transition: opacity 0.3s;
}

.untold { opacity: 0.3 }
.reason { color: var(--muted-foreground); font-size: 0.85rem }
