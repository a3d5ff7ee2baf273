/*
 * Where the stage, the panel and the reel go, and the controls and messages that lie over them.
 * What goes inside each one is styled beside its view, in src/.
 */

/* In a very short window the wall keeps this much height, and the page scrolls to the film. */
main {
  display: grid;
  grid-template: "stage panel" minmax(13.25rem, 1fr) "reel reel" auto / minmax(0, 1fr) 23rem;
  height: 100dvh;
}

.stage { grid-area: stage; position: relative; overflow: hidden; container-type: size }

/* The wall fades into the dark at its edges. */
.stage::after {
  content: "";
  position: absolute;
  inset: 0;
  box-shadow: inset 0 0 6rem 1rem #07061499;
  pointer-events: none;
}

/* If you change the size of these, measure --controls-room again, in src/picture/facade.css. */
.stage-controls {
  position: absolute;
  inset: 0 0 auto auto;
  z-index: 1;
  display: flex;
  gap: 0.3rem;
  margin: 0.75rem 0.75rem 0 0;
  padding: 0.3rem;
  border-radius: 0.8rem;
  background: #0b0a1ce6;
}

.wide-shot .stage-controls { position: relative; place-self: start end }
.shot[aria-pressed="true"] { background: var(--gold); color: var(--night) }

/* A narrow stage squeezes its controls, and the smallest has no room to enlarge them for a finger. */
@container (width < 23.5rem) {
  .stage-controls .segmented button { padding-inline: 0.3rem }
}

@container (width < 21rem) or (height < 18rem) {
  .stage-controls { gap: 0.15rem; margin: 0.3rem 0.3rem 0 0; padding: 0.2rem }
  .stage-controls button { min-width: 0; min-height: 0 }
  .stage-controls .segmented button { height: 1.625rem }
  .stage-controls .icon { width: 2rem; height: 2rem }
}

/* Messages lie over the head of the panel, so that they hide nothing on the wall. */
.toasts { --toasts-inset: -0.4rem 0.7rem auto auto }

/* There they could hide the help's Close button. */
.toasts.over-help { --toasts-inset: auto 1rem 1rem auto }

/*
 * On a phone, or with no room beside the wall, the panel goes below it. The page then scrolls, and
 * the wall stays in view. Every rule that depends on that belongs here, so that there's one query.
 * With `main >`, a rule outranks those in the part's own sheet.
 */
@media (width < 50rem) and (orientation: portrait), (width < 40rem) and (height >= 31.25rem) {
  html { scroll-padding-top: 58svh }
  main { display: block; height: auto }
  main > .panel { padding-bottom: 5rem; border: 0 }
  main > .reel { grid-template-areas: "header header" "scoring scoring" "film film" }
  main > .stage { --controls-room: 3.5rem }
  .stage { position: sticky; top: 0; z-index: 2; height: 56svh; background: var(--night) }
  .stage-controls { margin: 0.3rem 0.3rem 0 0; padding: 0.2rem }
  .toasts { --toasts-inset: calc(56svh - 0.5rem) auto auto 1rem }
}

@media (height < 30rem) {
  .stage-controls { margin: 0 0 -0.4rem; scale: 0.8; transform-origin: top right }
}
