/* Its least height fits all three of its contents, so the board doesn't jump at a selection. */
.inspector {
  display: flex;
  flex-wrap: wrap;
  align-items: center;
  justify-content: space-between;
  gap: 0.25rem 1rem;
  min-height: 3.75rem;
  padding: 0.4rem 1rem;
  border-top: 1px solid var(--border);
}

#factor-name { flex: 1; min-width: 6rem; max-width: 22rem; font-weight: 600 }
.refusal { flex-basis: 100%; font-size: 0.85rem }
.tools { display: flex; align-items: center; gap: 0.5rem; white-space: nowrap }
.other-factor { max-width: 18rem; white-space: normal; overflow-wrap: anywhere }
.meaning { flex: 1 1 12rem; font: 1.1rem / 1.2 var(--font-heading); overflow-wrap: anywhere }

.legend, .hint { color: var(--muted-foreground); font-size: 0.85rem }
.legend, .legend span { display: flex; align-items: center; gap: 1rem }
.legend span { gap: 0.35rem }

.same, .opposite {
  display: grid;
  place-content: center;
  width: 1.15rem;
  height: 1.15rem;
  border-radius: 50%;
}

.same { border: 1.5px solid; color: var(--same) }
.opposite { background: var(--opposite); color: var(--paper) }
.delay { width: 0.55rem; height: 1rem; border-inline: 2px solid var(--same) }

/* Here a factor's tools go under its name. */
@container (max-width: 30rem) {
  .inspector { min-height: 5.25rem }
}

@media (max-width: 760px) {
  .inspector { min-height: 5.25rem; padding-inline: 0.75rem }
  .meaning { font-size: 0.95rem }
}
