.side { display: grid; grid-template-columns: minmax(0, 1fr) 21rem; gap: 2rem; align-items: start }
.work { grid-area: 1 / 1; display: grid; grid-template-columns: minmax(0, 1fr); gap: 1rem }
aside { grid-area: 1 / 2; position: sticky; top: 4.5rem; --gap: .6rem }
.next-step { font-weight: 600 }

@media (max-width: 60rem) {
  .side { grid-template-columns: minmax(0, 1fr); gap: 1rem }
  .work, aside { grid-area: auto; position: static }
}
