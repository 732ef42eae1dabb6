.side-cards { display: grid; gap: 1rem; grid-template-columns: repeat(auto-fill, minmax(min(26rem, 100%), 1fr)) }
.side-card { --gap: .6rem; color: inherit; text-decoration: none }
.side-card:hover { border-color: var(--primary) }
.side-card h2 { font-size: 1.35rem }

.next-step {
  display: flex;
  align-items: center;
  justify-content: space-between;
  gap: 1rem;
  padding-top: .75rem;
  border-top: 1px solid var(--border);
  font-weight: 600;
}
