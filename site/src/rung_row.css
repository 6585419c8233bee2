.rung {
  display: grid;
  grid-template: "rails who when track tools" / var(--ladder-columns);
  align-items: center;
  column-gap: 1rem;
  min-height: 4rem;
  padding-inline: 2rem .5rem;
}

.who { grid-area: who; padding-block: .6rem; overflow-wrap: anywhere }
.who q { margin-top: .2rem; font-size: .85rem; white-space: pre-wrap }
.who b { color: var(--foreground); font-weight: 600; white-space: nowrap }
.when { grid-area: when; font-variant-numeric: tabular-nums }
.when small { color: var(--tone); font-weight: 600 }
.calendar { grid-area: track; align-self: stretch }
.tools { grid-area: tools; display: flex; justify-content: end; gap: .75rem }
.tone-past, .tone-too-late { color: var(--muted-foreground) }
.tone-out, .tone-overdue, .tone-sold { background: color-mix(in srgb, var(--tone) 7%, transparent) }

/* Each row draws its own piece of the two rails, and a rung behind its number. */
.rails {
  grid-area: rails;
  align-self: stretch;
  display: grid;
  place-items: center;
  border-inline: 3px solid var(--rail);
  background: linear-gradient(var(--rail), var(--rail)) center / 100% 3px no-repeat;
}

.tone-too-late .rails { border-inline-style: dotted }

.rails span {
  display: grid;
  place-items: center;
  width: 1.6rem;
  height: 1.6rem;
  border: 2px solid var(--tone);
  border-radius: 50%;
  background: var(--card);
  color: var(--tone);
  font-size: .8rem;
  font-weight: 700;
}

:is(.tone-out, .tone-overdue, .tone-sold) .rails span { background: var(--tone); color: var(--card) }

@media (max-width: 56rem) {
  .rung {
    grid-template: "rails who tools" "rails when tools" "rails track track" / 2.6rem 1fr auto;
    column-gap: .75rem;
  }

  /* Its one button goes beside the dates, which leaves the whole width for a note. */
  :global(.tried) .rung { grid-template-areas: "rails who who" "rails when tools" "rails track track" }

  .who { padding-bottom: .2rem }
  .tools { flex-direction: column-reverse; gap: .25rem }
  .when { display: flex; flex-wrap: wrap; align-items: baseline; gap: 0 .6rem }
}
