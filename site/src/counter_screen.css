.left { display: inline-flex; align-items: center; gap: .5rem; vertical-align: middle; color: var(--muted-foreground) }
.left strong { color: var(--foreground) }
.left.is-none strong { color: inherit; font-weight: inherit }
.left.is-none :global(svg) { fill: none; stroke: var(--muted-foreground); stroke-width: .8; stroke-dasharray: 1.5 1.8 }
