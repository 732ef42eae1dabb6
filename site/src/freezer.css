dl { display: grid; grid-template-columns: auto auto; gap: .2rem 1.1rem; margin: 0 0 .3rem; font-size: .85rem; white-space: nowrap }
dl > div { display: flex; align-items: center; gap: .4rem }
dl > div::before { content: ""; flex: none; width: .7rem; height: .7rem; border-radius: 3px; background: var(--style-color) }
dd { margin: 0; margin-inline-start: auto; font-weight: 600; font-variant-numeric: tabular-nums }
