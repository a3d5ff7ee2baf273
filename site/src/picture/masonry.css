.mortar { fill: #181428 }
.brick-0 { fill: #241c36 }
.brick-1 { fill: #291e39 }
.brick-2 { fill: #201a33 }
.ledge { fill: #2e2744 }
.ledge-shadow { fill: #0b0a1c66 }
.unlit { stroke: #cfc4ff40; stroke-width: 2.5; stroke-dasharray: 0 12; stroke-linecap: round }
