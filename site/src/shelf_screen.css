.bins { display: grid; grid-template-columns: repeat(auto-fill, minmax(5.75rem, 1fr)); gap: .625rem }
.bin { display: grid; align-content: start; justify-items: center; gap: 0; padding: .75rem .5rem; border-radius: var(--radius); background: color-mix(in srgb, var(--garment) 9%, transparent); box-shadow: inset 0 -3px var(--garment) }
.bin:hover { background: color-mix(in srgb, var(--garment) 18%, transparent) }
.bin span { font-size: .875rem }
.bin strong { font-size: 1.75rem; line-height: 1.25; font-variant-numeric: tabular-nums }
.bin.is-empty { --garment: var(--border); color: var(--destructive); background: var(--muted) }
