.page { width: 100%; max-width: 54rem; margin-inline: auto }
.paper { --gap: 1.5rem; padding: clamp(1rem, 4vw, 2.5rem) }
.paper header { display: block; margin: 0; padding-bottom: 1rem; border-bottom: 4px double var(--foreground) }
.paper h1 { margin: .25rem 0 0 }
.kind { font-size: .8rem; font-weight: 700; letter-spacing: .08em; text-transform: uppercase }

/* Paper can't be scrolled, so a long word has to break. The table's cells inherit this. */
.paper { overflow-wrap: anywhere }

/* That alone would let long instructions squeeze the other columns down to a letter. */
.order { min-width: min(8rem, 20vw) }

.facts { display: flex; flex-wrap: wrap; gap: .75rem 3rem; margin: 0 }
.facts > div { display: block }
.facts dt { font-size: .85rem; color: var(--muted-foreground) }
.facts dd { margin: 0; font-weight: 600 }

@media print {
  .screen-only { display: none }

  /* The table reaches a little past each side of its parent. */
  .paper { padding: 0 .75rem; border: 0; box-shadow: none }
}
