.help[open] {
  display: grid;
  grid-template-columns: repeat(auto-fit, minmax(min(18rem, 100%), 1fr));
  gap: 1rem 2.5rem;
  width: min(54rem, 100vw - 2rem);
  max-width: none;
}

header { grid-column: 1 / -1; display: flex; align-items: center; justify-content: space-between }
h2 { color: var(--ink); font: 1.6rem var(--font-heading); letter-spacing: 0; text-transform: none }

.explanation { display: grid; align-content: start; gap: 0.9rem; color: var(--faint-ink); line-height: 1.6 }
.cutting { grid-column: 1 / -1 }
b { color: var(--ink) }
.walked { color: var(--gold) }
.repeated { color: var(--again) }
.homeward { color: var(--homeward) }
