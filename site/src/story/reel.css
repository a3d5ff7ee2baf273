.reel {
  grid-area: reel;
  display: grid;
  grid-template: "header scoring" "film film" / minmax(0, 1fr) auto;
  min-width: 0;
  border-top: 1px solid #ffffff14;
  background: var(--night);
}

header { grid-area: header; display: flex; flex-wrap: wrap; align-items: center; gap: 0 1rem; min-height: 2.6rem; padding: 0 1rem }
.tally { font-size: 0.85rem }

/* A reversed row stays scrolled to its far end, where the newest frame is. */
.film {
  --sprockets: repeating-linear-gradient(90deg, #3a3456 0 7px, transparent 0 16px);
  grid-area: film;
  display: flex;
  flex-direction: row-reverse;
  align-items: center;
  height: 4.4rem;
  overflow-x: auto;
  outline-offset: -2px;
  scrollbar-width: thin;
  background:
    var(--sprockets) left top 5px / 100% 5px no-repeat,
    var(--sprockets) left bottom 5px / 100% 5px no-repeat,
    #04030c;
}

.following { scroll-snap-type: x mandatory }

ol, .leader { margin: 0 auto 0 0; padding: 0 1rem }
ol { display: flex; flex: none; list-style: none }
li { display: flex; align-items: center; margin: 0 }
small, .leader, .earlier, .later { color: var(--faint-ink) }
small { width: 1.4rem; font-weight: 700; text-align: center }

/* These can go while a finger is on them, and the film would never hear it lift. */
.earlier, .later { pointer-events: none }
.earlier { margin-right: 0.6rem }
.later { margin-left: 0.6rem }

/* Another row of controls would take room from the wall. layout.css adds one if the page scrolls. */
@media (width < 68rem) {
  .reel { grid-template-areas: "header header" "film scoring" }
}

@media (width < 40rem) {
  header { justify-content: space-between; padding-top: 0.6rem }
}

@media (height < 30rem) {
  .film { height: 2.8rem; background: none }
}
