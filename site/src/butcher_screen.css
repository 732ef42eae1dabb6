.page { width: 100%; max-width: 54rem; margin-inline: auto }
.paper { --gap: 1.5rem; padding: clamp(1rem, 4vw, 2.5rem) }
.paper header { display: block; margin: 0; padding-bottom: 1rem; border-bottom: 4px double var(--foreground) }
.paper h1 { margin: .25rem 0 0 }
.kind { font-size: .8rem; font-weight: 700; letter-spacing: .08em; text-transform: uppercase }

.facts { display: flex; flex-wrap: wrap; gap: .75rem 3rem; margin: 0 }
.facts > div { display: block }
.facts dt { font-size: .85rem; color: var(--muted-foreground) }
.facts dd { margin: 0; font-weight: 600 }

@media print {
  .screen-only { display: none }
  .paper { padding: 0; border: 0; box-shadow: none }
}
