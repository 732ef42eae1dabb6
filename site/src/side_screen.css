.side { display: grid; grid-template-columns: minmax(0, 1fr) 21rem; gap: 2rem; align-items: start }
.work { grid-area: 1 / 1; display: grid; grid-template-columns: minmax(0, 1fr); gap: 1rem }
aside { grid-area: 1 / 2; position: sticky; top: 4.5rem; --gap: .6rem }
.stage, .figures { --gap: .6rem }
.next-step { font-weight: 600 }
.cuts { min-width: 0 }

/* A name can be one long word. */
hgroup, aside { overflow-wrap: anywhere }

/* In one column, the stage goes above the tabs, and the figures below them. */
@media (max-width: 60rem) {
  .side { grid-template-columns: minmax(0, 1fr); gap: 1rem }
  .work { grid-area: auto }
  aside { display: contents }
  .figures { order: 1 }
}

/* A phone has room for the first section only if the sheet's notes come after it. */
@media (max-width: 40rem) {
  .cuts { order: -1 }

  /* A priced side has a fourth tab. */
  .work :global([role=tablist]:has(> :nth-child(4))) { flex-wrap: wrap; justify-content: space-between; gap: 0 .5rem }
}
