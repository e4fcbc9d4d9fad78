.standing { display: flex; flex-direction: column; gap: .625rem; border-top: 4px solid var(--garment) }
.standing > * { margin-block: 0 }
.standing select { width: auto; max-width: 8rem }
.left { color: var(--muted-foreground) }
.left strong { margin-inline-end: .15rem; font-size: 3rem; line-height: 1.1; color: var(--garment) }
.left.is-none strong { color: inherit }
.slots { display: flex; flex-wrap: wrap; gap: .25rem; min-height: 1.4em; font-size: 1.4rem }
.slot { display: flex }
.slot :global(svg) { fill: color-mix(in srgb, var(--garment) 40%, transparent); stroke-width: 1.2 }
.slot.is-used :global(svg) { fill: none; stroke: var(--muted-foreground); stroke-width: .8; stroke-dasharray: 1.5 1.8 }
.standing > .buttons { display: grid; margin-top: auto; padding-top: .25rem }
.standing > .buttons:empty { display: none }
