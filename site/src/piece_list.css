.list { display: grid; grid-template-columns: auto minmax(0, 2fr) minmax(0, 3fr) auto }
.piece { display: grid; grid-column: 1 / -1; grid-template-columns: subgrid; align-items: center; gap: .5rem 1rem }
.piece > :global(svg) { font-size: 1.35rem }
.what small { white-space: normal }
.what p { font-weight: 500 }
.what p::first-letter { text-transform: uppercase }
.when p { display: flex; flex-wrap: wrap; justify-content: space-between; column-gap: 1rem }
.year { height: .375rem; margin-top: .375rem; border-radius: 1rem; overflow: hidden; background: color-mix(in srgb, var(--garment) 15%, transparent) }
.year div { height: 100%; background: var(--garment) }
.buttons { display: flex; justify-content: end; gap: .25rem }
.buttons:empty { display: none }

@media (width < 60rem) {
  .list { grid-template-columns: auto minmax(0, 1fr) auto }
  .when { grid-area: 2 / 2 / auto / -1 }
}
