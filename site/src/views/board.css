.board {
  position: relative;
  flex: 1;
  min-height: 0;
  background: radial-gradient(color-mix(in srgb, var(--ink) 13%, transparent) 1px, transparent 1.3px) 0 0 / 22px 22px, var(--paper);
}

#board {
  position: absolute;
  inset: 0;
  width: 100%;
  height: 100%;
  outline: none;
  user-select: none;
  touch-action: none;
  cursor: grab;
}

.invitation {
  position: absolute;
  inset: 0;
  display: grid;
  place-content: center;
  gap: 0.5rem;
  padding: 2rem;
  color: var(--muted-foreground);
  text-align: center;
  pointer-events: none;
}

.invitation strong { color: var(--ink); font: 700 1.75rem var(--font-heading) }
