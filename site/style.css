@import "stet/look";

@palette { color: #ffd58a; gray: cool }

:root {
  --night: #0b0a1c;
  --ink: #f4eefc;
  --faint-ink: #b4add2;
  --gold: #ffd58a;
  --again: #ffa6c9;
  --homeward: #8fe8d6;
  --font-heading: "Iowan Old Style", "Palatino Linotype", Palatino, Georgia, "Liberation Serif", serif;
}

/* It's always night here, so the look's dark grays are tinted to match the sky. */
main.dark {
  --background: var(--night);
  --card: #1a1838;
  --popover: #1a1838;
  --muted: #262349;
  --secondary: #262349;
  --accent: #322e5c;
}

body { background: var(--night); color: var(--ink) }

.major { --chord: var(--gold) }
.minor { --chord: #aec3ff }

/* The notes go once round the color wheel, so a small step in pitch is a small step in color. */
.note-0 { --hue: 75 }
.note-1 { --hue: 105 }
.note-2 { --hue: 135 }
.note-3 { --hue: 165 }
.note-4 { --hue: 195 }
.note-5 { --hue: 225 }
.note-6 { --hue: 255 }
.note-7 { --hue: 285 }
.note-8 { --hue: 315 }
.note-9 { --hue: 345 }
.note-10 { --hue: 15 }
.note-11 { --hue: 45 }

/* In a very short window the wall keeps this much height, and the page scrolls to the film. */
main {
  display: grid;
  grid-template: "stage panel" minmax(13.25rem, 1fr) "reel reel" auto / minmax(0, 1fr) 23rem;
  height: 100dvh;
}

.stage { grid-area: stage; position: relative; overflow: hidden; container-type: size }

/*
 * The rows are for the controls, the wide shot's bounds and the subtitles. The last has room for a
 * notice, so that the wall keeps its size as those come and go.
 */
.stage.wide-shot {
  display: grid;
  grid-template: auto minmax(4rem, 1fr) minmax(var(--foot, 7.7rem), auto) / minmax(8rem, 1fr);
}

/* The wall fades into the dark at its edges. */
.stage::after {
  content: "";
  position: absolute;
  inset: 0;
  box-shadow: inset 0 0 6rem 1rem #07061499;
  pointer-events: none;
}

.stage-controls {
  position: absolute;
  inset: 0 0 auto auto;
  z-index: 1;
  display: flex;
  gap: 0.3rem;
  margin: 0.75rem 0.75rem 0 0;
  padding: 0.3rem;
  border-radius: 0.8rem;
  background: #0b0a1ce6;
}

.wide-shot .stage-controls { position: relative; place-self: start end }
.shot[aria-pressed="true"] { background: var(--gold); color: var(--night) }

/* A narrow stage squeezes its controls, and the smallest has no room to enlarge them for a finger. */
@container (width < 23.5rem) {
  .stage-controls .segmented button { padding-inline: 0.3rem }
}

@container (width < 21rem) or (height < 18rem) {
  .stage-controls { gap: 0.15rem; margin: 0.3rem 0.3rem 0 0; padding: 0.2rem }
  .stage-controls button { min-width: 0; min-height: 0 }
  .stage-controls .segmented button { height: 1.625rem }
  .stage-controls .icon { width: 2rem; height: 2rem }
}

/* Messages lie over the head of the panel, so that they hide nothing on the wall. */
.toasts { --toasts-inset: -0.4rem 0.7rem auto auto }

/* There they could hide the help's Close button. */
.toasts.over-help { --toasts-inset: auto 1rem 1rem auto }

h1, h2, p { margin: 0 }

h2 {
  color: var(--faint-ink);
  font: 600 0.7rem var(--font-sans);
  letter-spacing: 0.14em;
  text-transform: uppercase;
}

@media (width < 50rem), (height < 36rem) {
  .stage { --foot: 6.3rem }
}

/* On a phone, or with no room for the panel beside it, the wall stays in view above the controls. */
@media (width < 50rem) and (orientation: portrait), (width < 40rem) and (height >= 31.25rem) {
  main { display: block; height: auto }
  .stage { position: sticky; top: 0; z-index: 2; height: 56svh; background: var(--night) }
  .stage-controls { margin: 0.3rem 0.3rem 0 0; padding: 0.2rem }
  .toasts { --toasts-inset: calc(56svh - 0.5rem) auto auto 1rem }
  html { scroll-padding-top: 58svh }
}

@media (height < 30rem) {
  .stage { --foot: 4.4rem }
  .stage-controls { margin: 0 0 -0.4rem; scale: 0.8; transform-origin: top right }
}

/* The close view keeps its singers clear of the controls' height, and the longest subtitles'. */
.stage > * { --controls: 4.1rem; --words: 6.8rem }

@container (width < 50rem) { .stage > * { --words: 8.3rem } }
@container (width < 33rem) { .stage > * { --words: 9.9rem } }

@media (width < 50rem), (height < 36rem) {
  .stage > * { --words: 5.5rem }
  @container (21rem <= width < 23rem) { .stage > * { --words: 6.2rem } }
}

@media (width < 50rem) and (orientation: portrait), (width < 40rem) and (height >= 31.25rem) {
  .stage > * { --controls: 3.5rem }
}

@media (height < 30rem) { .stage > * { --controls: 2.7rem } }

@container (width < 21rem) or (height < 18rem) {
  .stage > * { --controls: 2.7rem }
  @media (height < 30rem) { .stage > * { --controls: 1.9rem } }
}

@media (prefers-reduced-motion: reduce) {
  * { animation: none !important; transition: none !important }
}
