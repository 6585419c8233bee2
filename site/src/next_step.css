.next-step { display: flex; gap: 1rem 2rem; padding: 1.5rem }

.tally {
  display: grid;
  flex: 0 0 13rem;
  align-content: center;
  padding-right: 2rem;
  border-right: 1px solid var(--border);
  color: var(--muted-foreground);
  text-align: center;
}

.tally strong { color: var(--primary-text); font: 700 3rem / 1.1 var(--font-heading); white-space: nowrap }
.none-left strong { color: var(--stale) }
.standing { display: grid; flex: 1; gap: .4rem; justify-items: start; overflow-wrap: anywhere }
.standing :is(h2, p) { margin: 0 }
.standing .row { --gap: .5rem; justify-self: stretch; margin-top: .6rem }
.standing .row:empty { display: none }
.choice { white-space: normal; overflow-wrap: anywhere }

@media (max-width: 40rem) {
  .next-step { flex-direction: column; padding: 1rem }
  .tally { display: flex; flex: none; align-items: center; gap: 1rem; padding: 0; border: 0; text-align: start }
  .tally strong { font-size: 2.25rem }
}
