.help { width: min(38rem, 100vw - 2rem) }
h2 { margin-bottom: 1rem; outline: none; font: 700 1.6rem var(--font-heading) }
b { color: var(--accent-color) }
