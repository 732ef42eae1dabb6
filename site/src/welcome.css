.welcome {
  display: grid;
  grid-template-columns: repeat(auto-fit, minmax(min(20rem, 100%), 26rem));
  place-content: center;
  align-items: center;
  gap: 2rem 4rem;
  min-height: 100dvh;
  padding: 1.5rem;
  background: var(--paper);
}

.pitch { text-align: center }
.pitch h1 { font-size: 2.4rem }
.pitch p { font-size: 1.1rem }
