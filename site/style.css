@import "stet/look";

/* Moss green on warm paper, with a book face for headings and a typewriter for what's filled in. */
@palette { color: #4a6338; gray: warm }

:root {
  --radius: 6px;
  --font-heading: "Iowan Old Style", "Palatino Linotype", Palatino, Georgia, "Liberation Serif", serif;
  --font-typed: "American Typewriter", "Courier Prime", "Courier New", "Liberation Mono", monospace;
  --background: light-dark(#f6f2e8, #191713);
  --card: light-dark(#fffdf7, #23201b);
  --alarm: light-dark(#b3261e, #f2998e);
  --secondary: light-dark(#ede7d7, #332e27);
  --muted: light-dark(#ede8da, #2b2721);
  --border: light-dark(#ded6c2, #3a352d);
}

/* Type, and the small parts that many screens have */
h1 { font-size: 2.1rem }
h2 { font-family: var(--font-heading); font-size: 1.4rem }
h1, h2, hgroup, .toolbar > a { overflow-wrap: anywhere }  /* These can hold a strain's name. */
main section { border-top: 1px solid var(--input) }
.brand { font-family: var(--font-heading); font-size: 1.2rem }
.plate-code { font-family: var(--font-typed); font-weight: bold; white-space: nowrap }
.badges { display: inline-flex; flex-wrap: wrap; gap: .3rem }
.account-link { color: inherit; text-decoration: none }
.shell nav a { position: relative }
.count { min-width: 1.15rem; padding: 0 .3rem; border-radius: 1rem; background: #b3261e; color: #fff; font-size: .7rem; font-weight: bold; line-height: 1.15rem; text-align: center }
@media (max-width: 40rem) { .count { position: absolute; top: .1rem; left: 55% } }

.badge { font-family: var(--font-sans); letter-spacing: 0 }
.alert { max-width: none }
.prose { max-width: 62ch; white-space: pre-line; overflow-wrap: anywhere }

/* A strain, and a plate's record */
.facts { display: flex; flex-wrap: wrap; gap: .75rem 2rem; margin: 0 }
.facts dt { color: var(--muted-foreground); font-size: .72rem; letter-spacing: .06em; text-transform: uppercase }
.facts dd { margin: 0; overflow-wrap: anywhere }

.strain-heading { --drawing-size: 7rem; align-items: center }
.strain-heading hgroup { flex: 1 1 11rem; margin-inline-start: .75rem }
@media (max-width: 40rem) { .strain-heading { --drawing-size: 5rem } }

.record-screen { display: grid; grid-template-columns: minmax(0, 1fr); gap: 1rem; width: 100%; max-width: 58rem; margin-inline: auto }
@media print { .toolbar, .shell > header { display: none } }

/* The desk */
.list p { margin: 0 }
.list small { white-space: normal }

.trays { display: grid; grid-template-columns: repeat(2, minmax(0, 1fr)); gap: 1rem; margin-top: 1.5rem }
main .tray { margin: 0; padding: 1.1rem 1.25rem; border-top-color: var(--border); align-content: start }
.tray:last-child { grid-column: 1 / -1 }
@media (max-width: 56rem) { .trays { grid-template-columns: minmax(0, 1fr) } }
@media (max-width: 40rem) { .tray li:has(> button) > div { flex-basis: 100% } }

.report-quote { margin: 1rem 0; padding-inline-start: 1rem; border-inline-start: 3px solid var(--alarm); color: inherit; font-family: var(--font-heading); font-size: 1.15rem }
.table-buttons { flex-wrap: nowrap; justify-content: end }
.table-buttons dialog { text-align: start; white-space: normal }

/* Forms */
.field-row { display: flex; flex-wrap: wrap; gap: 1rem; align-items: start }
.field-row > :not(svg) { flex: 1 1 10rem }
.long-form { max-width: 42rem }
.short-form { max-width: 28rem }

/* Signing in */
.masthead { display: grid; gap: .5rem; justify-items: center; margin-top: 3vh; text-align: center }
.masthead p { margin: 0 }
.masthead-title { font: 600 2rem/1.15 var(--font-heading) }
.specimens { display: flex; gap: .75rem; margin-bottom: .5rem }

.dead-end { margin-top: 4rem }
.sign-in h1 { font-size: 1.4rem }
.sign-in { width: 100%; max-width: 24rem; margin-inline: auto }
.signed-out { visibility: hidden }
.sign-in-again { width: 26rem; border: 0; background: none; box-shadow: none }
.sign-in-again[open] { display: grid; gap: 1rem }
.sign-in-again > .row { order: -1 }
.sign-in-again::backdrop { background: var(--background) }
