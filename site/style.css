@import "stet/look";

/* The colors are denim and a high-visibility yellow. */
@palette { color: #27508f }

:root { --denim: #16263f; --hi-vis: #ffc933 }

/* The frame */
.shell > header { background: var(--denim) }
.brand svg, .wordmark svg { color: var(--hi-vis) }
.shell > header nav a:is(:hover, [aria-current]) { background: #ffffff1a }
.shell > header nav a[aria-current] svg { color: var(--hi-vis) }
.whoami { flex-wrap: nowrap; justify-content: space-between }
.whoami a { display: flex; align-items: center; gap: .6rem; min-width: 0; color: inherit; text-decoration: none; line-height: 1.25 }
.whoami small { display: block; text-transform: capitalize }
.dead-end { display: grid; justify-items: center; gap: 1rem; padding: 20vh 1rem 0; text-align: center }
@media (width < 48rem) {
  .shell > header nav { background: var(--denim) }
  .shell > header nav a { font-size: .625rem }
}

/* Signing in */
.doorway { display: grid; grid-template-columns: 2fr 3fr; min-height: 100dvh }
.doorway > aside { display: grid; align-content: center; gap: 1rem; padding: clamp(1.5rem, 5vw, 4rem); background: var(--denim); border-inline-end: .5rem solid var(--hi-vis); font-size: 1.15rem }
.doorway > main { width: min(26rem, 100%); margin: auto; padding: 1.5rem 1rem }
.wordmark { display: flex; align-items: center; gap: .4em; font-size: 2.25rem; font-weight: 700 }
.wordmark svg { width: 1.1em; height: 1.1em }
@media (width < 48rem) {
  .doorway { grid-template: auto 1fr / 1fr }
  .doorway > aside { border-inline-end: 0; border-bottom: .5rem solid var(--hi-vis) }
  .doorway > main { margin-top: 0 }
}
.sign-in { width: 100%; max-width: 24rem; margin-inline: auto }
.signed-out { visibility: hidden }
.sign-in-again { width: 26rem; border: 0; background: none; box-shadow: none }
.sign-in-again[open] { display: grid; gap: 1rem }
.sign-in-again > .row { order: -1 }
.sign-in-again::backdrop { background: var(--background) }

/* Forms */
.small-form { max-width: 26rem }
.small-form input, dialog [role=combobox] { width: 100% }
.field-row { display: grid; grid-template-columns: repeat(auto-fit, minmax(6.5rem, 1fr)); gap: .75rem }

/* A table row's buttons go in this. Directly in a cell, they overlap when the rows become cards. */
.row-buttons { flex-wrap: nowrap; justify-content: end; --gap: .25rem }

/* Each garment has a color, wherever it's shown. */
.garment-shirts { --garment: light-dark(#2563c4, #7fb0ff) }
.garment-trousers { --garment: light-dark(#1f7a63, #5ccfae) }
.garment-boots { --garment: light-dark(#a15c12, #eeab5c) }
.garment-icon { flex: none; width: 1.4em; height: 1.4em; fill: color-mix(in srgb, var(--garment) 18%, transparent); stroke: var(--garment); stroke-width: 1.5; stroke-linejoin: round; stroke-linecap: round }
.with-icon { display: flex; align-items: center; gap: .5em; margin: 0 }
.standings { display: grid; grid-template-columns: repeat(auto-fit, minmax(min(16rem, 100%), 1fr)); gap: 1rem }

/* People */
.person { display: inline-flex; align-items: center; gap: .625rem; vertical-align: middle; font-weight: 500 }
.portrait { margin-inline-end: .375rem; width: 3.25rem; height: 3.25rem; font-size: 1.2rem }
