.board {
  position: relative;
  flex: 1;
  min-height: 0;
  overflow: clip;
  background: radial-gradient(color-mix(in srgb, var(--ink) 13%, transparent) 1px, transparent 1.3px) 0 0 / 22px 22px, var(--paper);
}

#board {
  position: absolute;
  inset: 0;
  width: 100%;
  height: 100%;
  box-sizing: border-box;
  overflow: visible;
  outline: none;
  user-select: none;
  touch-action: none;
  cursor: grab;
}

/* These are in pixels, so that they stay within framing.stet's strip if text is enlarged. */
.board :global(.zoomable-buttons) {
  inset: auto 8px 8px auto;
  flex-direction: column;
  max-height: calc(100% - 16px);
}

.board :global(.zoomable-buttons button) { flex: 0 1 32px; width: 32px; min-width: 0; min-height: 0 }

.invitation {
  position: absolute;
  inset: 0;
  display: grid;
  place-content: center;
  gap: 0.5rem;
  padding: 2rem;
  color: var(--muted-foreground);
  text-align: center;
  pointer-events: none;
}

.invitation strong { color: var(--ink); font: 700 1.75rem var(--font-heading) }
