.broken { --accent-color: var(--ink); border-left-style: dashed }
.remaining { --accent-color: var(--muted-foreground) }
.item b { color: var(--accent-color) }
