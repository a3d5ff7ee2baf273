g { pointer-events: none }
polyline, .echo { fill: none; stroke-linecap: round; stroke-linejoin: round }

.walked { stroke: var(--gold); stroke-width: 4; stroke-opacity: 0.8 }
.echo { stroke: var(--again); stroke-width: 3.5; stroke-dasharray: 0 8 }

.station circle { fill: var(--night); stroke: var(--gold); stroke-width: 2 }
.station text { fill: var(--chord); font: 700 14px var(--font-heading); text-anchor: middle }
.station.again circle { stroke: var(--again); stroke-width: 4 }
