.facade {
  position: absolute;
  inset: 0;
  width: 100%;
  height: 100%;
  user-select: none;
  -webkit-user-select: none;
  -webkit-tap-highlight-color: transparent;
  touch-action: manipulation;
}

.mortar { fill: #181428 }
.brick-0 { fill: #221b34 }
.brick-1 { fill: #261d37 }
.brick-2 { fill: #1f1a32 }

.tile { cursor: pointer }
.tile polygon { fill: transparent; stroke: #cfc4ff12; transition: fill 0.2s }
.tile text { fill: #9187b3; font: italic 15px var(--font-heading); text-anchor: middle }

@media (hover: hover) {
  .tile:hover polygon { fill: #ffe2a826 }
  .tile:hover text { fill: #fff }
}
