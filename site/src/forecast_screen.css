.cover { display: grid; grid-template-columns: minmax(6rem, 1fr) 4.75rem; align-items: center; justify-items: end; gap: .5rem }
.bar { display: flex; width: 100%; height: .75rem }
.covered { background: var(--garment) }
.spare { background: color-mix(in srgb, var(--garment) 20%, transparent) }
.short { background: repeating-linear-gradient(-45deg, var(--destructive) 0 2px, color-mix(in srgb, var(--destructive) 20%, transparent) 0 5px) }
.claimable { font-weight: 700; text-decoration: underline dotted }
.claimants { display: grid; gap: .375rem; max-width: 20rem; padding: 0; list-style: none }
.claimants li { display: flex; justify-content: space-between; gap: 1rem; margin: 0 }
