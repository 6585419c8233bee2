.story-header { align-items: start }
.story-header hgroup { flex: 1 1 24rem }
.story-header .row { --gap: .25rem }
.facts { display: flex; flex-wrap: wrap; gap: .25rem 1.5rem; margin-top: .5rem }
.facts span { display: inline-flex; align-items: center; gap: .4rem }
.last-useful { color: var(--stale); font-weight: 600 }
.notes { max-width: 46rem; white-space: pre-wrap; overflow-wrap: anywhere; color: var(--muted-foreground) }

.ladder-card { padding: 0 0 1.25rem }
.ladder-head { display: flex; flex-wrap: wrap; align-items: center; justify-content: space-between; gap: .5rem 1rem; padding: 1.25rem 1.5rem .75rem }
.ladder-foot { display: flex; flex-wrap: wrap; align-items: center; justify-content: space-between; gap: 1rem; padding: 1rem 1.5rem 0 }
.picker { display: grid; flex: 0 1 30rem }
