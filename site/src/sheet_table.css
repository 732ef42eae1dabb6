.cell { display: grid; justify-items: start; gap: .1rem; padding-block: .3rem }
strong.cut { color: var(--style-color) }
