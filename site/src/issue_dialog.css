.choices { display: grid; grid-template-columns: repeat(auto-fill, minmax(4.25rem, 1fr)); gap: .5rem; width: 100% }
.choices label { position: relative; display: grid; grid-template-columns: 1fr; align-content: start; justify-items: center; gap: 0; width: auto; padding: .625rem .125rem; border: 1px solid var(--border); border-radius: var(--radius); cursor: pointer }
.choices input { position: absolute; inset: 0; width: 100%; height: 100%; margin: 0; opacity: 0; cursor: inherit }
.choices strong { font-size: 1.25rem }
.choices small { grid-column: 1; font-size: .75rem; text-align: center }
.choices label:has(:checked) { border-color: var(--primary); box-shadow: 0 0 0 1px var(--primary); background: color-mix(in srgb, var(--primary) 12%, transparent) }
.choices label:has(:focus-visible) { outline: 2px solid var(--ring); outline-offset: 2px }
.choices label.is-out { border-style: dashed; color: var(--muted-foreground) }
