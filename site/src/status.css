.settled { --gap: .6rem; flex-wrap: nowrap; white-space: nowrap; color: var(--muted-foreground) }
.settled progress { width: 5rem }
