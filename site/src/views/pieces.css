text { text-anchor: middle }

.factor rect {
  fill: var(--paper-card);
  stroke: color-mix(in srgb, var(--ink) 35%, var(--paper));
  stroke-width: 1.25;
  filter: drop-shadow(0 2px 2px #0000001a);
}

.name { fill: var(--ink); font-size: 17px; font-weight: 600 }

.same { color: var(--same) }
.opposite { color: var(--opposite) }
.line, .delay { fill: none; stroke: currentColor; stroke-width: 2.25; stroke-linecap: round }
.head { fill: currentColor }
.sign circle { fill: var(--paper); stroke: currentColor; stroke-width: 1.75 }
.sign text { fill: currentColor; font-size: 18px; font-weight: 700 }
.opposite .sign circle { fill: currentColor }
.opposite .sign text { fill: var(--paper) }
