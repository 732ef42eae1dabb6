.listed-section { flex: 1; padding-block: .4rem; display: grid; grid-template-columns: 11rem 1fr auto; gap: .5rem 1rem; align-items: center }
.listed-section h2 { font-size: 1.1rem }
.offered { --gap: .4rem }
.tools { --gap: 0 }

.offered .badge {
  padding: .25rem .65rem;
  font-size: .85rem;
  white-space: normal;
  color: var(--style-color);
  background: color-mix(in srgb, var(--style-color) 12%, transparent);
}

@media (max-width: 40rem) {
  .listed-section { grid-template-columns: 1fr auto }
  .offered { grid-area: 2 / 1 / 3 / 3 }
}
