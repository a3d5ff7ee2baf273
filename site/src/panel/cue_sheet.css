.cue-sheet { display: grid; grid-template-columns: 1fr 1fr; gap: 0.5rem }
h2 { grid-column: 1 / -1 }

button {
  display: flex;
  align-items: center;
  justify-content: start;
  gap: 0.6rem;
  padding: 0.4rem 0.7rem;
  border: 1px solid #ffffff26;
  border-radius: 0.7rem;
  background: #191640;
  color: var(--gold);
}
button:hover { border-color: var(--gold) }
button[aria-pressed="true"] { border-color: var(--gold); background: #ffd58a26 }

span { color: var(--ink); font: 1.05rem / 1.25 var(--font-heading) }
small { display: block; color: var(--faint-ink); font: 0.72rem / 1.4 var(--font-sans) }
