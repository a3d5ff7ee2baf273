.frame {
  display: grid;
  place-content: center;
  justify-items: center;
  gap: 0;
  min-width: 3.4rem;
  height: 2.5rem;
  min-height: 0;
  padding: 0 0.5rem;
  border-radius: 4px;
  background: color-mix(in oklab, var(--chord) 20%, var(--night));
  color: var(--chord);
  touch-action: manipulation;
}

.frame:hover { filter: brightness(1.2) }
.frame.passing { border: 1px dashed color-mix(in oklab, var(--chord) 60%, var(--night)); background: none }
.frame[aria-current="true"] { background: var(--chord); color: var(--night); scroll-snap-align: center }
:global(.again) .frame { box-shadow: 0 0 0 2px var(--again) }
:global(.to-come) .frame { opacity: 0.7 }
:global(.replaying) .frame[aria-current="true"] { filter: drop-shadow(0 0 0.4rem var(--chord)) }

.still { display: flex; align-items: center; gap: 0.3rem; font: 1.1rem / 1.3rem var(--font-heading) }
.return-mark { display: flex; font-size: 0.7rem }
.length { font: 0.7rem / 0.85rem var(--font-sans); white-space: nowrap }
