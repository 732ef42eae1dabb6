.section-dialog { width: 48rem }
.section-fields { display: grid; gap: 1rem; grid-template-columns: 2fr 1.5fr 1fr; align-items: start }
.cut-fields { display: grid; gap: .5rem; grid-template-columns: 2fr 8rem 3fr auto; align-items: start }
.cut-fields input { width: 100% }

@media (max-width: 40rem) {
  .section-fields { grid-template-columns: 1fr }
  .cut-fields { grid-template-columns: 1fr 7rem auto }
  .instructions { grid-area: 2 / 1 / 3 / 3 }
}
