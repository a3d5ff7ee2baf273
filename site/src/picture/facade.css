.facade {
  position: absolute;
  inset: 0;
  width: 100%;
  height: 100%;
  user-select: none;
  -webkit-user-select: none;
  -webkit-tap-highlight-color: transparent;
  touch-action: manipulation;
}

/* If these were inherited, each move of the camera would restyle every window. */
@property --loose-shot { syntax: "*"; inherits: false }
@property --close-up { syntax: "*"; inherits: false }

/* In SVG, Chromium can animate `transform` without repainting, but not `translate`. */
.world {
  transform: translate(var(--loose-shot));
  transition: transform 0.9s cubic-bezier(0.2, 0.6, 0.2, 1);
}

.fading { animation: fade-in 0.5s }

/* With little room, the light stays in the middle of the space above the subtitles. */
@media (width < 60rem), (height < 40rem), (aspect-ratio > 2.05), (aspect-ratio < 0.8) {
  .world { transform: translate(var(--close-up)) }
  .facade { top: -2.5rem; height: calc(100% + 2.5rem) }
}

/* A smaller screen shows less of the wall, so that the nameplates can be read. */
@media (width < 50rem), (width < 75rem) and (height < 50rem) {
  .facade { scale: 1.15 }
}

@media (width < 36rem), (height < 30rem) and (width < 60rem) {
  .facade { scale: 1.55 }
}

/* Beside the panel on a small phone, the subtitles wrap, and take up more of the wall. */
@media (width < 50rem) and (height < 30rem) {
  .facade { top: -4rem; height: calc(100% + 4rem); scale: 1.3 }
}

/* The frame fits between the controls and the subtitles, and the wall spills out to fill the stage. */
:global(.wide-shot) .facade { position: static; grid-row: 2; overflow: visible; height: 100%; scale: none }
:global(.wide-shot) .world { transform: translate(var(--close-up)) }

@keyframes fade-in {
  from { opacity: 0 }
}

.tile { cursor: pointer }
.tile polygon { fill: transparent; transition: fill 0.2s }
.tile text { fill: #9187b3; font: italic 15px var(--font-heading); text-anchor: middle }

@media (hover: hover) {
  .tile:hover polygon { fill: #ffe2a826 }
  .tile:hover text { fill: #fff }
}
