.window { cursor: pointer }
.window > *, .halo { transition: fill 0.45s, opacity 0.45s }

.lintel { fill: none; stroke: #3a3052; stroke-width: 8; stroke-dasharray: 6.5 1.5 }
.glass { fill: #161b38 }
.lamplight { opacity: 0.04 }
.curtains { fill: #2a2b50 }
.belonging { fill: #080a1a }
.frame { fill: none; stroke: #0c0a1b; stroke-width: 3 }
.sill { fill: #362f50 }
text { fill: #bdb6d8; font-size: 15px; font-weight: 700; text-anchor: middle }

.glowing .glass { fill: oklch(0.64 0.12 var(--hue)) }
.glowing .lamplight { opacity: 0.4 }
.glowing .curtains { fill: oklch(0.46 0.1 var(--hue)) }
.glowing .belonging { fill: oklch(0.24 0.05 var(--hue)) }
.glowing .sill { fill: oklch(0.4 0.07 var(--hue)) }
.glowing text { fill: #fff }

.singing .glass, .singing .sill { fill: oklch(0.84 0.14 var(--hue)) }
.singing .lamplight { opacity: 1 }
.singing .curtains { fill: oklch(0.66 0.16 var(--hue)) }
.singing text { fill: var(--night) }

/* Until a chord is lit, lamps come and go. The hue sets the timing, so namesakes keep in step. */
.passing-lamp { fill: oklch(0.7 0.11 var(--hue)); opacity: 0 }
:global(.waiting) :is(.passing-lamp, .lamplight) { animation: lamp 24s calc(var(--hue) * -1s / 3) infinite }

@keyframes lamp {
  0%, 36%, 100% { opacity: 0 }
  5%, 31% { opacity: 0.7 }
}

.halo { opacity: 0 }
.halo.glowing { opacity: 0.4 }
.halo.singing { opacity: 1 }
.halo-colors stop { stop-color: oklch(0.78 0.15 var(--hue)) }

.singer { fill: #1b1228; animation: step-up 0.45s ease-out }
.eyes { fill: none; stroke: #fff3d6; stroke-width: 1.1; stroke-linecap: round }
.mouth { fill: #fff3d6; transform-origin: 0 2px; transition: scale 0.3s }
.head { transform-origin: 0 10px; animation: sway 1.7s ease-in-out infinite alternate }
:global(.hushed) .head { animation-play-state: paused }
:global(.hushed) .mouth { scale: 1.2 0.2 }

@keyframes sway {
  from { transform: rotate(-5deg) }
  to { transform: rotate(5deg) }
}

@keyframes step-up {
  from { opacity: 0; translate: 0 14px }
}
