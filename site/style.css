@import "stet/look";

/* Oxblood and warm paper, as on the spine of a law report. */
@palette { color: #7a2e35; gray: warm; buttons: ink }

:root {
  --radius: 6px;
  --font-heading: "Iowan Old Style", "Palatino Linotype", Charter, Georgia, "Liberation Serif", serif;
}

h1 { font-size: 1.9rem }
h2 { font-size: 1.25rem }
main, dialog { overflow-wrap: anywhere }

/* The frame */
.brand { font-family: var(--font-heading); font-size: 1.15rem }
.account { flex-wrap: nowrap; justify-content: space-between }
.account a { display: flex; align-items: center; gap: .6rem; min-width: 0; color: inherit; text-decoration: none; line-height: 1.25 }
.account small { display: block; color: var(--muted-foreground) }

/* Signing in */
.lobby { display: grid; gap: 1.5rem; width: min(25rem, 100% - 2rem); margin: 12vh auto 2rem }
.lobby > hgroup { display: grid; justify-items: center; gap: .4rem; text-align: center }
.lobby > hgroup svg { width: 2.75rem; height: 2.75rem; color: var(--primary-text) }
.lobby > hgroup strong { font: 600 2rem var(--font-heading) }
.lobby h1 { font-size: 1.3rem }
.signed-out { visibility: hidden }
.sign-in-again { width: 26rem; border: 0; background: none; box-shadow: none }
.sign-in-again[open] { display: grid; gap: 1rem }
.sign-in-again > .row { order: -1 }
.sign-in-again::backdrop { background: var(--background) }
