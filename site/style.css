@import "stet/look";

/* Barn red on butcher paper. */
@palette { color: #9a2f22; gray: warm }

:root {
  --font-size: 15px;
  --font-heading: "Iowan Old Style", "Palatino Linotype", Charter, Georgia, serif;
  --paper: light-dark(#f7f0e4, #262019);
}

h2 { font-family: var(--font-heading); margin-block: 0 }
.confirm h2 { margin-bottom: 1rem }

/* Each style of cut has the same color wherever it's shown. */
.style-steaks { --style-color: light-dark(#a63324, #f0907f) }
.style-roasts { --style-color: light-dark(#8a5a0b, #e3b25c) }
.style-ground { --style-color: light-dark(#3c6382, #8db7d8) }
.style-other { --style-color: light-dark(#5c6642, #b3bf92) }

.account-link { display: flex; align-items: center; gap: .5rem; color: inherit; text-decoration: none }
.short-form { max-width: 30rem }
.short-form [role=combobox] { width: 100% }

.action-bar {
  display: flex;
  flex-wrap: wrap;
  align-items: center;
  gap: .75rem 1.5rem;
  padding: 1rem 1.25rem;
  border-radius: var(--radius);
  background: var(--paper);
}

.action-bar > p { flex: 1 1 16rem; margin: 0 }

/* The lines of a bill. */
.amounts { display: grid; gap: .4rem; margin: 0 }
.amounts > div { display: flex; justify-content: space-between; gap: 1rem }
.amounts dt { color: inherit; font-size: inherit }
.amounts dd { margin: 0; white-space: nowrap; font-variant-numeric: tabular-nums }
.amounts > .sum { padding-top: .4rem; border-top: 1px solid var(--border); font-weight: 700 }

.sign-in { width: 100%; max-width: 24rem; margin-inline: auto }
.sign-in h2 { font-size: 1.5rem }
.signed-out { visibility: hidden }
.sign-in-again { width: 26rem; border: 0; background: none; box-shadow: none }
.sign-in-again[open] { display: grid; gap: 1rem }
.sign-in-again > .row { order: -1 }
.sign-in-again::backdrop { background: var(--background) }
fieldset[name=code] { display: contents }

@media print {
  .shell > header { display: none }
}
