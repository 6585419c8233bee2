.axis { position: relative; height: 1.4rem; color: var(--muted-foreground); font-size: .75rem }
.axis span { position: absolute; bottom: 0; padding: 0 0 .15rem .3rem; border-left: 1px solid var(--border); white-space: nowrap }

.track { position: relative; height: 100%; min-height: 2.25rem }
.track > div { position: absolute; top: 0; bottom: 0 }
.today { border-left: 1px dashed var(--foreground) }

.stale-zone {
  right: 0;
  border-left: 2px solid var(--stale);
  background: repeating-linear-gradient(135deg, color-mix(in srgb, var(--stale) 13%, transparent) 0 1.5px, transparent 0 7px);
}

.bar {
  container-type: inline-size;
  display: flex;
  align-items: center;
  min-width: 4px;
  height: 1.5rem;
  margin-block: auto;
  border: 1px solid var(--tone);
  border-radius: 4px;
  outline: 1px solid var(--card);
  background: color-mix(in srgb, var(--tone) 15%, var(--card));
  color: var(--tone);
  font-size: .72rem;
  font-weight: 600;
}

.bar span { padding-inline: .35rem; overflow: hidden; text-overflow: ellipsis; white-space: nowrap }
.bar:is(.tone-out, .tone-overdue, .tone-sold) { background: var(--tone); color: var(--card) }
.bar.tone-past { border-color: transparent }
.bar.tone-too-late { border-style: dashed; background: var(--card) }

@container (max-width: 3rem) {
  .bar span { display: none }
}

.legend { display: flex; flex-wrap: wrap; gap: .25rem 1rem; color: var(--muted-foreground); font-size: .8rem }
.legend span { display: flex; align-items: center; gap: .35rem }
.legend i { height: .8rem }
.legend i:not(.today) { width: 1.1rem }
