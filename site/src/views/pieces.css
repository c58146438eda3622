text { text-anchor: middle; pointer-events: none }

.factor rect {
  fill: var(--paper-card);
  stroke: color-mix(in srgb, var(--ink) 35%, var(--paper));
  stroke-width: 1.25;
  filter: drop-shadow(0 2px 2px #0000001a);
}

.name { fill: var(--ink); font-size: 17px; font-weight: 600 }

.same { color: var(--same) }
.opposite { color: var(--opposite) }
.line, .delay { fill: none; stroke: currentColor; stroke-width: 2.25; stroke-linecap: round }
.head { fill: currentColor }
.sign circle { fill: var(--paper); stroke: currentColor; stroke-width: 1.75 }
.sign text { fill: currentColor; font-size: 18px; font-weight: 700 }
.opposite .sign circle { fill: currentColor }
.opposite .sign text { fill: var(--paper) }

.factor, .arrow, .marker { outline: none; cursor: pointer; transition: opacity 0.25s }
.factor.dim:not(:hover, :focus-visible, .selected) { opacity: 0.4 }
:is(.arrow, .marker).dim:not(:hover, :focus-visible, .selected) { opacity: 0.2 }

.factor:hover rect { stroke: var(--ink) }
.factor.selected rect { stroke: var(--ink); stroke-width: 2.5 }
.grip { fill: none; stroke: transparent; stroke-width: 26 }
.arrow:is(:hover, .selected) :is(.line, circle) { stroke-width: 4 }

.focus-frame {
  fill: none;
  stroke: var(--same);
  stroke-width: 2;
  stroke-dasharray: 5 3;
  vector-effect: non-scaling-stroke;
  pointer-events: none;
}

.origin { --accent-color: var(--ink) }
.mark circle { fill: var(--accent-color); stroke: var(--paper); stroke-width: 2 }
.mark text { fill: var(--paper); font: 700 17px "DejaVu Sans", system-ui }

.factor:has(.goal) rect { stroke: var(--ink) }
.goal path { fill: var(--ink) }
.goal text { fill: var(--paper); font: 700 12px "DejaVu Sans", system-ui }

.arrow.cut { color: var(--muted-foreground) }
.cut .line { stroke-dasharray: 2 7 }
.cross { fill: none; stroke: var(--ink); stroke-width: 3; stroke-linecap: round }

.band {
  fill: none;
  stroke: var(--accent-color);
  stroke-width: 18;
  stroke-linecap: round;
  opacity: 0.27;
}

@media (prefers-reduced-motion: no-preference) {
  .tracing { stroke-dasharray: 1; opacity: 0.55; animation: trace 2s ease-out }
  .tracing.slow { animation-duration: 4s }
}

@keyframes trace { from { stroke-dashoffset: 1 } }

.handle { opacity: 0; pointer-events: none; cursor: crosshair }
.factor:is(:hover, .selected) .handle { opacity: 1; pointer-events: auto }
.handle circle { fill: var(--same); stroke: transparent; stroke-width: 14 }

.handle path {
  fill: none;
  stroke: var(--paper);
  stroke-width: 2;
  stroke-linecap: round;
  stroke-linejoin: round;
}

.sketch { stroke-dasharray: 5 6; pointer-events: none }

@media (pointer: coarse) {
  .handle > * { scale: 1.7 }
}

.marker { color: var(--accent-color) }
.marker circle { fill: transparent }

.marker:is(:hover, :focus-visible) circle {
  fill: color-mix(in srgb, currentColor 18%, transparent);
}

.marker path {
  fill: none;
  stroke: currentColor;
  stroke-width: 2.25;
  stroke-linecap: round;
  stroke-linejoin: round;
}

.marker text { fill: currentColor; font-size: 15px; font-weight: 700 }
.marker .nickname { font: italic 16px var(--font-heading) }
