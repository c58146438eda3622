.board {
  position: relative;
  flex: 1;
  min-height: 0;
  background: radial-gradient(color-mix(in srgb, var(--ink) 13%, transparent) 1px, transparent 1.3px) 0 0 / 22px 22px, var(--paper);
}

#board {
  position: absolute;
  inset: 0;
  width: 100%;
  height: 100%;
  outline: none;
  user-select: none;
  touch-action: none;
  cursor: grab;
}
