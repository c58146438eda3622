.verdict {
  padding: 0.85rem 1rem;
  border-radius: 0.75rem;
  background: color-mix(in srgb, var(--accent-color) 12%, var(--card));
}

.verdict h3 { color: var(--accent-color); font: 700 1.35rem var(--font-heading) }
.verdict p { margin-top: 0.25rem; overflow-wrap: anywhere }
