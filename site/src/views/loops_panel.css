.tally { display: flex; gap: 1rem; margin-top: 0.25rem; font-weight: 600 }
.tally span { color: var(--accent-color) }
