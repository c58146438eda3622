@import "stet/look";

@palette { color: #2f5f9e; gray: warm; buttons: ink }

:root {
  --font-heading: "Iowan Old Style", Charter, Georgia, "Liberation Serif", serif;
  --font-sans: Inter, "Helvetica Neue", Arial, "Liberation Sans", sans-serif;
  --font-size: 15px;
  --paper: light-dark(#faf7f0, #181715);
  --paper-card: light-dark(#fff, #2b2926);
  --ink: light-dark(#29251f, #f1ede4);
  --same: light-dark(#3d679e, #86aee6);
  --opposite: light-dark(#c0344d, #f5899b);
}

/* Each finding has one color, on the board and in the panel. */
.tone-reinforcing { --accent-color: light-dark(#b84e08, #f9a055) }
.tone-balancing { --accent-color: light-dark(#0b7a75, #52cfc4) }
.tone-up, .effect-raises, .advice-raise { --accent-color: light-dark(#2f7d32, #7fd082) }
.tone-down, .effect-lowers, .advice-lower { --accent-color: light-dark(#7446b8, #bd9df2) }
.tone-both, .effect-ambiguous, .verdict-ambiguous, .advice-both_ways { --accent-color: light-dark(#996500, #f3c74f) }
.verdict-helps { --accent-color: var(--same) }
.verdict-hurts { --accent-color: var(--opposite) }
.effect-no_route, .verdict-no_route, .advice-no_route { --accent-color: var(--muted-foreground) }

h2, h3, p { margin: 0 }

.tag, .symbol {
  display: inline-grid;
  flex: none;
  place-items: center;
  min-width: 2.25rem;
  height: 2.25rem;
  padding: 0 0.35rem;
  border-radius: 2rem;
  background: var(--accent-color);
  color: var(--paper);
  font-size: 0.85rem;
  font-weight: 700;
}

.symbol {
  min-width: 1.4rem;
  height: 1.4rem;
  padding: 0;
  font-family: "DejaVu Sans", system-ui;
  line-height: 1;
}

/* A sentence that has choices in it. */
.phrase {
  display: grid;
  grid-template-columns: auto minmax(0, 1fr);
  align-items: center;
  gap: 0.5rem 0.75rem;
}

.phrase > * { grid-column: auto }
.phrase select { width: 100%; text-overflow: ellipsis }

/* A list of loops or routes, each of which opens to show its details. */
.findings, .details { display: grid; grid-template-columns: minmax(0, 1fr) }
.findings { gap: 0.5rem; margin: 0; padding: 0; list-style: none }

.finding {
  border: 1px solid var(--border);
  border-radius: 0.75rem;
  background: var(--card);
  scroll-margin: 1rem;
}

.finding:hover, .finding.open { border-color: var(--accent-color) }
.finding.open { box-shadow: 0 0 0 1px var(--accent-color) }

.summary {
  display: flex;
  align-items: start;
  justify-content: start;
  gap: 0.75rem;
  width: 100%;
  padding: 0.75rem;
  border-radius: inherit;
  text-align: start;
}

.about { display: grid; gap: 0.15rem; overflow-wrap: anywhere }
.about small { color: var(--muted-foreground); font-size: 0.82rem }
.facts b { color: var(--accent-color) }
.details { gap: 0.75rem; padding: 0.75rem; border-top: 1px solid var(--border) }

/* A part of the Plan tab, under its heading. */
.part { display: grid; grid-template-columns: minmax(0, 1fr); gap: 0.5rem }
.part > h3 { padding-top: 0.75rem; border-top: 1px solid var(--border); font-size: 1.1rem }

.verdict {
  padding: 0.85rem 1rem;
  border-radius: 0.75rem;
  background: color-mix(in srgb, var(--accent-color) 12%, var(--card));
}

.verdict h3 { color: var(--accent-color); font: 700 1.35rem var(--font-heading) }
.verdict p { margin-top: 0.25rem; overflow-wrap: anywhere }

/* Factors or loops that have something in common, under its heading. */
.group {
  display: flex;
  flex-wrap: wrap;
  gap: 0.4rem;
  padding: 0.1rem 0 0.1rem 0.85rem;
  border-left: 4px solid var(--accent-color);
}

.group :is(h3, h4) { width: 100%; margin: 0; color: var(--accent-color) }
.group > * { max-width: 100%; white-space: normal; overflow-wrap: anywhere }
.group .item { padding: 0.3rem 0.7rem; border: 1px solid var(--border); border-radius: 1rem }
