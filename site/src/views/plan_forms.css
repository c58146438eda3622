.line, .choice { display: flex; align-items: center; gap: 0.4rem }
.line :global(select) { flex: 1; min-width: 0; text-overflow: ellipsis }
.line button { flex: none; padding-inline: 0.6rem; text-transform: capitalize }

.choice { --accent-color: var(--ink); gap: 0.6rem }
.choice strong { flex: 1; font: 700 1.1rem / 1.2 var(--font-heading); overflow-wrap: anywhere }
