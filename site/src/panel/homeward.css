/* The middle row has one height, so that the buttons stay put as the way changes. */
.homeward {
  display: grid;
  grid-template: auto 2.5rem auto / minmax(0, 1fr);
  align-items: center;
  gap: 0.4rem;
  padding: 0.7rem 0.8rem 0.8rem;
  border: 1px solid #8fe8d640;
  border-radius: 0.7rem;
  background: #1b2348;
  container-type: inline-size;
}

header { display: flex; align-items: center; justify-content: space-between; height: 1.3rem }
.distance { color: var(--homeward); font-size: 0.9rem; font-weight: 600 }
.promise { color: var(--faint-ink); font-size: 0.85rem; line-height: 1.3 }

.way { display: flex; gap: 0.25rem; margin: 0; padding: 0; list-style: none }
li { display: flex; align-items: center; gap: 0.2rem; margin: 0 }
li small { color: var(--homeward); font-weight: 700 }
li span {
  min-width: 2rem;
  padding: 0 0.3rem;
  border: 1px dashed var(--homeward);
  border-radius: 1rem;
  font: 0.95rem / 1.9rem var(--font-heading);
  text-align: center;
}
li:last-child span { border-style: solid; background: var(--homeward); color: var(--night); font-weight: 700 }

.buttons { display: flex; gap: 0.4rem }
.buttons button { padding-inline: 0.5rem }
.go { flex: 1; border-color: transparent; background: var(--homeward); color: var(--night) }
.go:hover:enabled { filter: brightness(1.1) }
.go:disabled { background: #8fe8d626; color: var(--homeward) }

/* In the narrowest box, five flips with long names need smaller print, and so do the buttons. */
@container (width < 17.5rem) {
  .way { gap: 0.15rem }
  li { gap: 0.1rem }
  li span { min-width: 1.7rem; padding: 0 0.2rem; font-size: 0.85rem }
  .buttons button { padding-inline: 0.3rem; font-size: 0.8125rem }
}
