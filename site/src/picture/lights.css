.lit, .invitation, .lit-name, .handoff { pointer-events: none }
.lit { animation: appear 0.6s }
.lit.flipped { animation: fold 0.45s cubic-bezier(0.3, 0.1, 0.2, 1) }

.wash { fill: var(--chord); fill-opacity: 0.42; stroke: var(--chord); stroke-opacity: 0.6 }
.bulbs, .bulb-glow { fill: none; stroke-dasharray: 0 12; stroke-linecap: round }
.bulbs { stroke: #fffdf2; stroke-width: 4.5 }
.bulb-glow { stroke: var(--chord); stroke-width: 11; stroke-opacity: 0.4 }
.invitation .bulb-glow { animation: appear 1.2s ease-in-out infinite alternate }

text { font-weight: 700; text-anchor: middle }
.lit-name, .key-hint { animation: appear 0.3s 0.2s backwards }
.lit-name :is(circle, path) { fill: var(--chord) }
.lit-name text { fill: var(--night); font-family: var(--font-heading); font-size: 17px }

.key-hint { cursor: pointer }
.key-hint rect { fill: var(--night); stroke: var(--ink); stroke-width: 1.2 }
.key-hint text { fill: var(--ink); font-size: 14px }

.handoff { fill: #fff; stroke: var(--night); opacity: 0; animation: hand-off 0.7s ease-in-out }

@keyframes appear {
  from { opacity: 0 }
}

@keyframes fold {
  from { transform: rotate(var(--hinge)) scaleY(-1) rotate(calc(-1 * var(--hinge))) }
  to { transform: rotate(var(--hinge)) scaleY(1) rotate(calc(-1 * var(--hinge))) }
}

@keyframes hand-off {
  from { translate: var(--from) }
  15%, 80% { opacity: 1 }
}
