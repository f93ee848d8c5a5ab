svg { display: block; width: 100%; user-select: none }

.asphalt { fill: var(--ground); stroke: #46557a; stroke-width: 1.5 }
.grid { fill: url(#dots) }
