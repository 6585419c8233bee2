@import "stet/look";

/* Blue ink on newsprint. Red is kept for the point where time runs out. */
@palette { color: #24508f; gray: warm }

:root {
  --font-heading: "Iowan Old Style", Charter, Georgia, "Liberation Serif", serif;
  --background: light-dark(#fbf9f4, #171614);
  --stale: light-dark(#bb2d1f, #ff8a7a);
}

/* A rung's standing sets its color, wherever it's drawn. */
.tone-past { --tone: var(--muted-foreground) }
.tone-out, .tone-in-time { --tone: var(--primary-text) }
.tone-overdue, .tone-tight { --tone: light-dark(#96590a, #f0b65a) }
.tone-too-late { --tone: var(--stale) }
.tone-sold { --tone: light-dark(#1f7145, #6fd19b) }

h1 { font-size: 2.1rem; line-height: 1.15; overflow-wrap: anywhere }
h2 { font-family: var(--font-heading); font-size: 1.45rem }

.brand { font-family: var(--font-heading); font-size: 1.2rem; white-space: nowrap }
.logo { width: 1.6rem; height: 1.6rem; padding: 0; background: none; fill: none; stroke: var(--primary-text); stroke-width: 2.2; stroke-linecap: round }
.logo .last-rung { stroke: var(--stale) }
.person { align-items: center; column-gap: .75rem }
.me { display: flex; align-items: center; gap: .5rem; color: inherit; text-decoration: none }

.field-pair { display: grid; grid-template-columns: repeat(auto-fit, minmax(11rem, 1fr)); gap: 1rem }
.hint { display: block; margin-top: .3rem; color: var(--muted-foreground) }
.two-lines { display: grid; min-width: 0; line-height: 1.35 }
.two-lines small { color: var(--muted-foreground); font-weight: normal }

/* A toast may list any number of canceled invitations. */
.toast > span { max-height: 50dvh; overflow-y: auto }

.lobby { padding-top: 10vh }
.sign-in { width: 100%; max-width: 25rem; margin-inline: auto }
.sign-in .logo { width: 3rem; height: 3rem }
.signed-out { visibility: hidden }
.sign-in-again { width: 26rem; border: 0; background: none; box-shadow: none }
.sign-in-again[open] { display: grid; gap: 1rem }
.sign-in-again > .row { order: -1 }
.sign-in-again::backdrop { background: var(--background) }
