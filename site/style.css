@import "stet/look";

/* Oxblood and warm paper, as on the spine of a law report. */
@palette { color: #7a2e35; gray: warm }

:root {
  --radius: 6px;
  --font-heading: "Iowan Old Style", "Palatino Linotype", Charter, Georgia, "Liberation Serif", serif;
}

h1 { font-size: 1.9rem }
h2 { font: 600 1.35rem/1.25 var(--font-heading) }
main, dialog { overflow-wrap: anywhere }

/* The frame */
.brand { font-family: var(--font-heading); font-size: 1.15rem }
.account { flex-wrap: nowrap; justify-content: space-between }
.account a { display: flex; align-items: center; gap: .6rem; min-width: 0; color: inherit; text-decoration: none; line-height: 1.25 }
.account small { display: block; color: var(--muted-foreground) }

/* Signing in */
.lobby { display: grid; gap: 1.5rem; width: min(25rem, 100% - 2rem); margin: 12vh auto 2rem }
.lobby > hgroup { display: grid; justify-items: center; gap: .4rem; text-align: center; text-wrap: balance }
.lobby > hgroup svg { width: 2.75rem; height: 2.75rem; color: var(--primary-text) }
.lobby > hgroup strong { font: 600 2rem var(--font-heading) }
.lobby h1 { font-size: 1.3rem }
.signed-out { visibility: hidden }
.sign-in-again { width: 26rem; border: 0; background: none; box-shadow: none }
.sign-in-again[open] { display: grid; gap: 1rem }
.sign-in-again > .row { order: -1 }
.sign-in-again::backdrop { background: var(--background) }

/* Shared parts */
.list > li { flex-wrap: wrap; align-items: center; column-gap: .75rem }
.list > li > div { flex: 1 1 12rem }
.list > li > :last-child:not(div) { margin-inline-start: auto }
.list small { white-space: normal }
.list b, .two-lines b { font-weight: 550 }
.two-lines small { display: block; color: var(--muted-foreground) }
[role=listbox] { grid-auto-rows: max-content }
[role=option] .two-lines { padding-block: .35rem }
dialog form > p { margin: 0 }

/* A lawyer's screens */
.tiles { display: grid; grid-template-columns: repeat(auto-fill, minmax(min(17rem, 100%), 1fr)); gap: 1rem }
.tiles:empty { display: none }
.tile { display: grid; align-content: start; justify-items: start; gap: .75rem; color: inherit; text-decoration: none }
.tile:hover { border-color: var(--primary-text) }
.tile b { font: 600 1.25rem var(--font-heading) }
.tile p { margin: 0 }
.latest { display: grid; gap: .5rem; width: 100%; padding-top: .75rem; border-top: 1px solid var(--border); --gap: .5rem }
.excerpt { font: 1rem/1.45 var(--font-heading) }
.stale { visibility: hidden }
.why-hidden { position: fixed; inset: 50% 1rem auto; z-index: 1; width: fit-content; margin: 0 auto; text-align: center; box-shadow: 0 .5rem 2rem rgb(0 0 0 / .25); pointer-events: none }
.request { border-inline-start: 4px solid var(--primary-text) }
.request h2, .request p, .request .list { margin: 0 }
.request .list { padding-inline: 1rem; border-radius: var(--radius); background: var(--muted) }
.seal { display: grid; justify-items: center; gap: 1rem; width: min(36rem, 100%); margin: 2rem auto; padding: 2.25rem min(2.25rem, 5vw); text-align: center; border-top: 4px solid var(--primary-text) }
.seal > * { margin: 0; text-wrap: balance }
.seal > svg { overflow: visible; box-sizing: content-box; width: 1.75rem; height: 1.75rem; padding: 1rem; border-radius: 50%; color: var(--background); background: var(--primary-text); outline: 2px dotted var(--primary-text); outline-offset: 3px }
.seal .list { width: 100%; text-align: start; padding-inline: 1rem; border-radius: var(--radius); background: var(--muted) }

/* An officer's screens */
.ties a { color: inherit; text-decoration: none }
.ties a:hover { text-decoration: underline }
.ties:empty { display: none }
.ties > li > div:has(.record) { flex-basis: 22rem }
.ties .record { margin: .35rem 0 0 }
.record small { display: block; color: var(--muted-foreground) }
.name-groups { display: grid; grid-template-columns: auto minmax(0, 1fr); align-items: baseline; gap: .4rem .75rem; margin: 0 }
.name-groups:empty { display: none }
.name-groups dt { color: var(--muted-foreground); font-size: .85em }
.name-groups dd { display: flex; flex-wrap: wrap; gap: .3rem; max-height: 9rem; overflow-y: auto; margin: 0 }
.name-tag { padding: .1rem .55rem; border: 1px solid var(--border); border-radius: 1rem; background: var(--card); font-size: .9em }
.closure { display: grid; gap: .65rem; padding: .85rem 1rem; border-inline-start: 3px solid var(--primary-text); border-radius: var(--radius); background: var(--muted) }
.mark { flex: none; justify-content: center; width: 2rem; height: 2rem; padding: 0; border-radius: 50% }
.overview { display: flex; flex-wrap: wrap }
.overview > * { flex: 1 1 18rem }
.overview > .wide { flex: 2 1 30rem }
