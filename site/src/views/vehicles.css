.bus { pointer-events: none; --level: #1d8f6b; --shell: #dfe7f3 }
.bus.short { --level: #b4434f; --shell: var(--short) }

.body { fill: var(--shell) }
.mirrors { stroke: var(--shell); stroke-width: 1.6; stroke-linecap: round }
.windscreen { fill: #22324d }
.battery { fill: #1b2538 }
.charge { fill: var(--level) }
.bellows { stroke: #0f1626; stroke-width: 1.6 }
.socket { fill: var(--ground); stroke: var(--power); stroke-width: 1.4 }

text { text-anchor: middle; dominant-baseline: central; fill: white; font-weight: 700 }
.name { font-size: 9px }
.name.small { font-size: 6.5px }
.lack { font-size: 6.5px; fill: #ffd9dc }

.cable path { fill: none; stroke-linecap: round; stroke-linejoin: round }
.cable { pointer-events: none }
.shadow { stroke: var(--ground); stroke-width: 3.2 }
.wire { stroke: var(--power); stroke-width: 1.7 }
