.bus { pointer-events: none; --level: #1d8f6b; --shell: #dfe7f3 }
.bus.filling { --level: #a87a0c }
.bus.short { --level: #b4434f; --shell: var(--short) }

.bus.away { opacity: 0 }
.bus.away .roof { translate: 0 28px }

.body { fill: var(--shell) }
.mirrors { stroke: var(--shell); stroke-width: 1.6; stroke-linecap: round }
.windscreen { fill: #22324d }
.battery { fill: #1b2538 }
.charge { fill: var(--level) }
.bellows { stroke: #0f1626; stroke-width: 1.6 }
.socket { fill: var(--ground); stroke: var(--power); stroke-width: 1.4 }

text { text-anchor: middle; dominant-baseline: central; fill: white; font-weight: 700 }
.bay-tag text { font-size: 5.2px; font-weight: 500; opacity: 0.85 }
.name { font-size: 9px }
.name.small { font-size: 6.5px }
.note { font-size: 6.5px; font-weight: 500 }

.cable path { fill: none; stroke-linecap: round; stroke-linejoin: round }
.cable { pointer-events: none }
.shadow { stroke: var(--ground); stroke-width: 3.2 }
.wire { stroke: var(--power); stroke-width: 1.7 }
.passed-on .shadow { display: none }
.passed-on .wire { stroke-width: 1.2; stroke-dasharray: 0.1 3 }
.idle .wire { stroke: #8494b4 }
.current { stroke: white; stroke-width: 2.4; stroke-dasharray: 0.1 8 }

.meter { pointer-events: none }
.meter circle { fill: none; stroke: var(--power); stroke-width: 2 }
.meter text { font-size: 7.5px; fill: var(--power); stroke: var(--ground); stroke-width: 3; paint-order: stroke }

@media (prefers-reduced-motion: no-preference) {
  .bus { transition: opacity 0.3s }
  .roof { transition: translate 0.4s ease-out }

  /* This runs only while the night plays, when every frame is drawn anyway. */
  .flowing { animation: flow 0.5s linear infinite }
}
@keyframes flow { to { stroke-dashoffset: -8.1 } }
