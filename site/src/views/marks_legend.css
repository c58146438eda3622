.marks {
  --accent-color: var(--ink);
  display: flex;
  flex-wrap: wrap;
  gap: 0.2rem 1rem;
  margin: 0;
  padding: 0.4rem 1rem;
  border-top: 1px solid var(--border);
  color: var(--muted-foreground);
  font-size: 0.85rem;
  list-style: none;
}

li, .band, .cut { display: flex; align-items: center; gap: 0.35rem; margin: 0 }

.pill {
  min-width: 1.15rem;
  padding: 0 0.25rem;
  border-radius: 1rem;
  background: var(--accent-color);
  color: var(--paper);
  font: 700 0.75rem / 1.15rem "DejaVu Sans", system-ui;
  text-align: center;
}

.band {
  padding-left: 0.8rem;
  border-radius: 1rem;
  background: color-mix(in srgb, var(--accent-color) 27%, transparent);
}

.cut { gap: 0; color: var(--ink) }
.cut::before { width: 0.9rem; border-top: 2px dotted var(--muted-foreground); content: "" }

@media (max-width: 760px) {
  .marks { gap: 0.15rem 0.6rem; padding: 0.25rem 0.75rem; font-size: 0.75rem }
}
