.cell { display: grid; justify-items: start; gap: .1rem; padding-block: .3rem }
strong.cut { color: var(--style-color) }

@media (min-width: 48rem) {
  .cut-cell { min-width: 14rem }
}
