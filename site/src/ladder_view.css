.ladder {
  --ladder-columns: 3rem 16rem 12rem 1fr 5rem;
  --rail: light-dark(#c9bfa9, #5a5344);
}

.tried, .waiting { display: block; margin: 0; padding: 0; list-style: none }

/* The rows that can be dragged look like those above them, with their handles in the margin. */
.waiting > :global(li) { position: relative; display: block; margin: 0; padding: 0; border: 0; border-radius: 0; background: var(--card) }
.waiting > :global(li > button) { position: absolute; inset: auto auto 1rem 0 }

.cutoff {
  display: flex;
  align-items: center;
  gap: .5rem;
  max-width: none;
  margin: 0;
  padding: .35rem 1rem .35rem 3rem;
  border-top: 2px solid var(--stale);
  background: color-mix(in srgb, var(--stale) 10%, var(--card));
  color: var(--stale);
  font-size: .875rem;
  font-weight: 700;
}

/* The mark is part of the row below it, so it would ride along with a drag. */
.is-dragging .cutoff { visibility: hidden }

.ladder-axis { display: grid; grid-template-columns: var(--ladder-columns); column-gap: 1rem; padding-inline: 2rem .5rem; border-bottom: 1px solid var(--border) }
.ladder-axis > div { grid-column: 4 }

@media (max-width: 56rem), (pointer: coarse) {
  .correct { min-height: 2.75rem; margin-block: .25rem }
}

@media (max-width: 56rem) {
  .ladder-axis { display: none }
  .waiting > :global(li > button) { bottom: 2.25rem }
}
