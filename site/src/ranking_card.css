.ranking-card { display: grid; grid-template-columns: minmax(0, 5fr) minmax(0, 3fr); gap: 1rem 1.75rem }
.ranking-card.disputed { border-color: var(--destructive) }
header, .result { grid-column: 1 / -1; max-width: none; margin: 0 }
header { display: grid; gap: .15rem }
h2 { font-size: 1.4rem }
h3 { margin: 0; font-size: .8rem; color: var(--muted-foreground) }

.mine, .theirs { display: grid; gap: .5rem; align-content: start }
.theirs ol { display: grid; gap: .5rem; margin: 0; padding: 0 }
.theirs li { display: flex; align-items: baseline; gap: .5rem; margin: 0 }
.place { flex: none; width: 1.9rem; font-size: .85rem; font-weight: 700; color: var(--primary-text) }
.theirs .place { color: var(--muted-foreground) }

.cut-name { flex: 1; display: grid; padding-block: .15rem; line-height: 1.3 }
.cut-name b { font-weight: 500 }

.unaccepted { display: grid; gap: .5rem; grid-template-columns: repeat(auto-fill, minmax(12rem, 1fr)) }

.unaccepted button {
  display: flex;
  align-items: center;
  gap: .5rem;
  padding: .35rem .6rem;
  border: 1px dashed var(--input);
  border-radius: var(--radius);
  text-align: start;
}

.unaccepted button:hover { border-color: var(--primary); background: var(--selected) }

.result { display: flex; gap: .5rem; padding: .55rem .75rem; border-radius: var(--radius); background: var(--muted) }
.result :global(svg) { flex: none; margin-top: .2rem }
.result.has-cut { background: var(--success-soft); color: var(--success) }
.result.no-cut { background: var(--destructive-soft); color: var(--destructive) }

@media (max-width: 40rem) {
  .ranking-card { grid-template-columns: minmax(0, 1fr) }
}
