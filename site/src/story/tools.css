.tools { display: flex; gap: 0.2rem; margin-left: auto }
.replay { min-width: 5.6rem }

@media (width < 40rem) {
  .tools { flex: 100%; flex-wrap: wrap; justify-content: space-between; gap: 0 }
  button { padding-inline: 0.3rem }
  .replay { min-width: 4.6rem }
}

/* On a small phone on its side, a second row of these would take room from the wall. */
@media (width < 44rem) and (height < 30rem) {
  button { padding-inline: 0.3rem }
}
