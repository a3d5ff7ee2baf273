.scoring, .tempo { display: flex; align-items: center }
.scoring { grid-area: scoring; flex-wrap: wrap; justify-content: space-between; gap: 0 0.6rem; padding-inline: 0 1rem }

label { display: flex; align-items: center; gap: 0.4rem; min-height: 2rem; margin: 0; font-size: 0.8125rem; font-weight: 500 }
[role="switch"] { flex: none; margin: 0 }
.tempo label { margin-right: 0.2rem }

/* The buttons beside it take the place of its own tiny arrows. */
#tempo { width: 3rem; height: 2rem; min-height: 0; padding: 0; text-align: center; appearance: textfield }
#tempo::-webkit-inner-spin-button { display: none }
#tempo:invalid { border-color: var(--again) }
.tempo button { touch-action: manipulation }

@media (width < 68rem) {
  .scoring { padding-left: 1rem }
}

@media (width < 44rem) {
  .scoring { column-gap: 0.3rem }
  .save { padding-inline: 0.3rem }
}

@media (width < 24rem) {
  .scoring { column-gap: 0; padding-inline: 0.5rem }
  .save :global(svg) { display: none }
  .tempo label { margin: 0 }
  #tempo { width: 2.5rem }
}
