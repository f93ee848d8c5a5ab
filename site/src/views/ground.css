text { text-anchor: middle; dominant-baseline: central; font-weight: 700 }

.paint { fill: #ffffff08; stroke: #8494b466; stroke-width: 0.8 }
.arrow { fill: none; stroke: #8494b4; stroke-width: 1.6; stroke-linecap: round }
.bay-number { fill: #8494b4; font-size: 11px }

.tarmac { fill: var(--tarmac) }
.center-line { stroke: #dfe6f555; stroke-width: 1; stroke-dasharray: 12 12 }

.glow { fill: var(--power); opacity: 0.16 }
.cabinet { fill: var(--power); stroke: var(--ground); stroke-width: 1 }
.letter { fill: #241a00; font-size: 9.5px }
