small { color: var(--muted-foreground); font-weight: 400; white-space: nowrap }
