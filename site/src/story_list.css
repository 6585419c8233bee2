.stories { padding: 0; overflow: clip }
.stories :is(ul, li, h2, p) { margin: 0 }
.stories ul { padding: 0; list-style: none }

.line { display: grid; grid-template-columns: 27rem 1fr; column-gap: 1rem; padding-left: 1.25rem }
.line h2 { padding-block: .9rem .7rem }
.dates { align-self: end }
li.line { position: relative; border-top: 1px solid var(--border) }
li.line:hover { background: color-mix(in srgb, var(--primary) 4%, transparent) }

/* A full list has 100,000 bars, so only those in sight are laid out. */
.is-long :global(.track) { content-visibility: auto }

.story { position: relative; display: grid; gap: .3rem; padding-block: .9rem; overflow-wrap: anywhere }
.story a { color: var(--primary-text); font: 700 1.15rem / 1.25 var(--font-heading); text-decoration: none }
.story a:hover { text-decoration: underline }
.story a::after { content: ""; position: absolute; inset: 0 }
.step { display: flex; flex-wrap: wrap; align-items: center; gap: .2rem .5rem }
.last-note { align-self: center; padding: .5rem 1rem .5rem 0; overflow-wrap: anywhere }

@media (max-width: 56rem) {
  .line { grid-template-columns: 1fr; padding-inline: 1rem }
  li.line { padding-bottom: .75rem }
  .story { padding-bottom: .4rem }
}
