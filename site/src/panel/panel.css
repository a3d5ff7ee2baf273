.panel {
  grid-area: panel;
  display: flex;
  flex-direction: column;
  gap: 1.1rem;
  padding: 1.4rem 1.4rem 1rem;
  overflow-y: auto;
  outline: none;
  border-left: 0.6rem solid #2e2744;
  border-image: repeating-linear-gradient(#352c4d 0 26px, #15112a 0 28px) 1;
  background:
    url(/stars.svg) top / 100% no-repeat,
    url(/skyline.svg) bottom / 23rem repeat-x,
    linear-gradient(#0b0d2a, #171845 60%, #3a2558);
  background-attachment: local;
}

h1 { font-size: 1.55rem; font-weight: 400 }
h1 i { color: var(--gold) }

/* This is as tall as what replaces it, so that the scenes' buttons stay where they are. */
.welcome {
  display: grid;
  flex: none;
  align-content: space-evenly;
  gap: 1rem;
  min-height: 21.95rem;
  color: var(--faint-ink);
  font-size: 0.95rem;
  line-height: 1.6;
}
.lead { color: var(--ink); font: italic 1.3rem / 1.35 var(--font-heading) }
.welcome button { min-height: 3rem; font-size: 1rem; box-shadow: 0 0 2rem #ffd58a40 }

.now { display: grid; grid-template-columns: 1fr auto; align-items: center; gap: 0.3rem }
.chord-name { color: var(--chord); font: 2.5rem / 2.8rem var(--font-heading); height: 2.8rem; white-space: nowrap }
.mood { grid-column: 1 / -1; color: var(--faint-ink); font: italic 1.1rem / 1.4rem var(--font-heading) }

.notes { display: flex; gap: 0.3rem; margin: 0; padding: 0; list-style: none }
.notes li {
  display: grid;
  place-items: center;
  width: 2rem;
  height: 2.4rem;
  margin: 0;
  border-radius: 45% 45% 3px 3px / 22% 22% 3px 3px;
  background: oklch(0.84 0.13 var(--hue));
  box-shadow: 0 0 0.9rem oklch(0.8 0.15 var(--hue) / 0.4);
  color: var(--night);
  font-weight: 700;
}

.flips { display: grid; grid-template-columns: repeat(3, 1fr); gap: 0.5rem }
.flip {
  display: grid;
  grid-template-rows: 1.5rem 2rem 1.2rem 1.1rem;
  justify-content: center;
  place-items: center;
  gap: 0;
  padding: 0.6rem 0.2rem;
  border: 1px solid #ffffff26;
  border-radius: 0.7rem;
  background: #ffffff0d;
  font-size: 0.85rem;
  touch-action: manipulation;
}
.flip:hover { border-color: var(--gold); background: #ffffff1a }
.flip strong { color: var(--chord); font: 1.5rem var(--font-heading) }
.flip small { color: var(--faint-ink); font-size: 0.72rem }

kbd { border-color: #ffffff55; color: var(--ink); font-weight: 700 }

/* The panel is compact in a short window, and in a narrow one that's upright. */
@media (height < 44rem), (width < 50rem) and (orientation: portrait) {
  .panel { gap: 0.6rem; padding: 0.6rem 1rem 1rem; background-position-y: -5rem, bottom, top }
  h1, .lead { font-size: 1.1rem }
  .chord-name { height: 2.4rem; font-size: 2rem; line-height: 2.4rem }
  .flip { padding-block: 0.3rem }
  .welcome { min-height: 0; gap: 0.7rem }
  .welcome button { grid-row: 2 }
}
