/*
 * --unit is how long one of the wall's units is on the screen. The close view fills the stage and
 * zooms in, but never so far that a singer could leave it, or reach the controls or the subtitles.
 * The singers go 108 to each side of the light, 128 above it and 133 below.
 */
.facade {
  --zoom: 1;
  --lift: 0rem;
  --slack-x: 78;
  --slack-y: 90;
  --middle: calc((100cqh - var(--lift)) / 2);
  --unit: min(
    var(--zoom) * max(100cqw / 1150, (100cqh + var(--lift)) / 804),
    50cqw / (108 + var(--slack-x)),
    (var(--middle) - var(--controls)) / (128 + var(--slack-y)),
    (100cqh - var(--middle) - var(--words)) / (133 + var(--slack-y))
  );
  position: absolute;
  inset: calc(var(--middle) - 402 * var(--unit)) auto auto calc(50cqw - 575 * var(--unit));
  width: calc(1150 * var(--unit));
  max-width: none;
  height: calc(804 * var(--unit));
  overflow: visible;
  user-select: none;
  -webkit-user-select: none;
  -webkit-tap-highlight-color: transparent;
  touch-action: manipulation;
}

/* If these were inherited, each move of the camera would restyle every window. */
@property --loose-shot { syntax: "*"; inherits: false }
@property --close-up { syntax: "*"; inherits: false }

/* In SVG, Chromium can animate `transform` without repainting, but not `translate`. */
.world {
  transform: translate(var(--loose-shot));
  transition: transform 0.9s cubic-bezier(0.2, 0.6, 0.2, 1);
}

.fading { animation: fade-in 0.5s }

/* With little room, the light stays in the middle of the space above the subtitles. */
@media (width < 60rem), (height < 40rem), (aspect-ratio > 2.05), (aspect-ratio < 0.8) {
  .world { transform: translate(var(--close-up)) }
  .facade { --lift: 2.5rem; --slack-x: 0; --slack-y: 0 }
}

/* A smaller screen shows less of the wall, so that the nameplates can be read. */
@media (width < 50rem), (width < 75rem) and (height < 50rem) {
  .facade { --zoom: 1.15 }
}

@media (width < 36rem), (height < 30rem) and (width < 60rem) {
  .facade { --zoom: 1.55 }
}

/* Beside the panel on a small phone, the subtitles wrap, and take up more of the wall. */
@media (width < 50rem) and (height < 30rem) {
  .facade { --lift: 4rem; --zoom: 1.3 }
}

/* The bounds fit between the controls and the subtitles, and the wall spills out to fill the stage. */
:global(.wide-shot) .facade { position: static; grid-row: 2; width: 100%; height: 100% }
:global(.wide-shot) .world { transform: translate(var(--close-up)) }

@keyframes fade-in {
  from { opacity: 0 }
}

.tile { cursor: pointer }
.tile polygon { fill: transparent; transition: fill 0.2s }
.tile text { fill: #9187b3; font: italic 15px var(--font-heading); text-anchor: middle }

@media (hover: hover) {
  .tile:hover polygon { fill: #ffe2a826 }
  .tile:hover text { fill: #fff }
}
