.facade {
  position: absolute;
  inset: 0;
  width: 100%;
  height: 100%;
  user-select: none;
  -webkit-user-select: none;
  -webkit-tap-highlight-color: transparent;
  touch-action: manipulation;
}

.world { transition: translate 0.9s cubic-bezier(0.2, 0.6, 0.2, 1); animation: fade-in 0.5s }

@keyframes fade-in {
  from { opacity: 0 }
}

.tile { cursor: pointer }

/* The edges are strings of unlit bulbs. */
.tile polygon {
  fill: transparent;
  stroke: #cfc4ff1f;
  stroke-width: 2.5;
  stroke-dasharray: 0 12;
  stroke-linecap: round;
  transition: fill 0.2s;
}

.tile text { fill: #9187b3; font: italic 15px var(--font-heading); text-anchor: middle }

@media (hover: hover) {
  .tile:hover polygon { fill: #ffe2a826 }
  .tile:hover text { fill: #fff }
}
