.covered { fill: var(--highlight); opacity: 0.24; pointer-events: none }
.reached { fill: var(--highlight); stroke: var(--ground); stroke-width: 0.7; pointer-events: none }
