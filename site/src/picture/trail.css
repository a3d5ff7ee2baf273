g { pointer-events: none }
polyline, .echo { fill: none; stroke-linecap: round; stroke-linejoin: round }

.walked { stroke: var(--gold); stroke-width: 4; stroke-opacity: 0.8 }
.echo { stroke: var(--again); stroke-width: 3.5; stroke-dasharray: 0 8 }

.planned { stroke: var(--ink); stroke-width: 4; stroke-opacity: 0.25 }
.way-home-edge { stroke: var(--night); stroke-width: 7 }
.way-home { stroke: var(--homeward); stroke-width: 3.5; stroke-dasharray: 6 8 }

text { font: 700 14px var(--font-heading); text-anchor: middle }
.waypoint circle { fill: var(--night) }
.sign { fill: var(--night); stroke: var(--gold); stroke-width: 2; stroke-linejoin: round }
.station text { fill: var(--chord) }
.home-mark .sign { stroke: var(--homeward) }
.home-mark text, .waypoint text { fill: var(--homeward) }
.home-mark.station .sign { fill: var(--homeward) }
.home-mark.station text { fill: var(--night) }
.again .sign { stroke: var(--again); stroke-width: 4 }
