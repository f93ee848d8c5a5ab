.covered { fill: var(--chosen); opacity: 0.24; pointer-events: none }
.reached { fill: var(--chosen); stroke: var(--ground); stroke-width: 0.7; pointer-events: none }
