.entry {
  display: grid;
  grid-template-columns: repeat(auto-fill, minmax(8.5rem, 1fr));
  align-items: start;
  gap: .5rem .75rem;
  max-width: none;
}

.entry :global(input), .entry select { width: 100%; min-width: 0 }

/* This lines it up with the fields, under their labels. */
.entry button { margin-top: 1.7rem }
.entry > small, .entry > :global(.form-error) { grid-column: 1 / -1 }
