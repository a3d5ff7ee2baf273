/*
 * The room that the picture leaves for the controls above it, and the subtitles below. These sizes
 * were measured, and the scripts in test/ that check the fit fail if one is too small. When the
 * panel is below the wall, layout.css gives the controls a size of its own.
 *
 * The close view can't make way for the subtitles, so it always leaves room for the longest. The
 * wide shot can, and leaves enough for a notice, so as to keep its size as those come and go.
 */
:global(.stage) { --controls-room: 4.1rem; --wide-subtitles-room: 7.7rem }
.facade { --close-subtitles-room: 6.8rem }

@container (width < 50rem) { .facade { --close-subtitles-room: 8.3rem } }
@container (width < 33rem) { .facade { --close-subtitles-room: 9.9rem } }

/* Here the subtitles are in smaller print. */
@media (width < 50rem), (height < 36rem) {
  :global(.stage) { --wide-subtitles-room: 6.3rem }
  .facade { --close-subtitles-room: 5.5rem }
  @container (21rem <= width < 23rem) { .facade { --close-subtitles-room: 6.2rem } }
}

/* In a short window the controls are scaled down, and on the smallest stage they're squeezed. */
@media (height < 30rem) {
  :global(.stage) { --wide-subtitles-room: 4.4rem }
  .facade { --controls-room: 2.7rem }
}

@container (width < 21rem) or (height < 18rem) {
  .facade { --controls-room: 2.7rem }
  @media (height < 30rem) { .facade { --controls-room: 1.9rem } }
}

/*
 * --unit is how long one of the wall's units is on the screen. The close view fills the stage and
 * zooms in, but never so far that a singer could leave it, or reach the controls or the subtitles.
 * The singers go 108 to each side of the light, 128 above it and 133 below, and the light can stray
 * from the middle. facade.stet sets --reach and --slack, from geometry.stet.
 */
.facade {
  --zoom: 1;
  --lift: 0rem;
  --stray-x: var(--slack-x);
  --stray-y: var(--slack-y);
  --middle: calc((100cqh - var(--lift)) / 2);
  --unit: min(
    var(--zoom) * max(50cqw / var(--reach-x), (100cqh + var(--lift)) / (2 * var(--reach-y))),
    50cqw / (108 + var(--stray-x)),
    (var(--middle) - var(--controls-room)) / (128 + var(--stray-y)),
    (100cqh - var(--middle) - var(--close-subtitles-room)) / (133 + var(--stray-y))
  );
  position: absolute;
  top: calc(var(--middle) - var(--reach-y) * var(--unit));
  left: calc(50cqw - var(--reach-x) * var(--unit));
  width: calc(2 * var(--reach-x) * var(--unit));
  max-width: none;
  height: calc(2 * var(--reach-y) * var(--unit));
  overflow: visible;
  user-select: none;
  -webkit-user-select: none;
  -webkit-tap-highlight-color: transparent;
  touch-action: manipulation;
}

/* If these were inherited, each move of the camera would restyle every window. */
@property --loose-shot { syntax: "*"; inherits: false }
@property --close-up { syntax: "*"; inherits: false }

/* In SVG, Chromium can animate `transform` without repainting, but not `translate`. */
.world {
  transform: translate(var(--loose-shot));
  transition: transform 0.9s cubic-bezier(0.2, 0.6, 0.2, 1);
}

.fading { animation: fade-in 0.5s }

/* With little room, the light stays in the middle of the space above the subtitles. */
@media (width < 60rem), (height < 40rem), (aspect-ratio > 2.05), (aspect-ratio < 0.8) {
  .world { transform: translate(var(--close-up)) }
  .facade { --lift: 2.5rem; --stray-x: 0; --stray-y: 0 }
}

/* A smaller screen shows less of the wall, so that the nameplates can be read. */
@media (width < 50rem), (width < 75rem) and (height < 50rem) {
  .facade { --zoom: 1.15 }
}

@media (width < 36rem), (height < 30rem) and (width < 60rem) {
  .facade { --zoom: 1.55 }
}

/* Beside the panel on a small phone, the subtitles wrap, and take up more of the wall. */
@media (width < 50rem) and (height < 30rem) {
  .facade { --lift: 4rem; --zoom: 1.3 }
}

/*
 * In the wide shot, the stage has a row each for the controls, the shot's bounds and the subtitles.
 * The wall spills out of its row to fill the stage.
 */
:global(.wide-shot) {
  display: grid;
  grid-template: auto minmax(4rem, 1fr) minmax(var(--wide-subtitles-room), auto) / minmax(8rem, 1fr);
}

:global(.wide-shot) .facade { position: static; grid-row: 2; width: 100%; height: 100% }
:global(.wide-shot) .world { transform: translate(var(--close-up)) }

@keyframes fade-in {
  from { opacity: 0 }
}

.tile { cursor: pointer }
.tile polygon { fill: transparent; transition: fill 0.2s }
.tile text { fill: #9187b3; font: italic 15px var(--font-heading); text-anchor: middle }

@media (hover: hover) {
  .tile:hover polygon { fill: #ffe2a826 }
  .tile:hover text { fill: #fff }
}
