h2 { display: flex; align-items: center; gap: 0.4rem; color: var(--advice) }
.fields { display: flex; justify-content: space-between; gap: 0.5rem }
.answer { display: grid; align-content: start; gap: 0.45rem; min-height: 9rem }
.answer p { line-height: 1.35 }
button { background: var(--advice); border-color: transparent; color: #1c0f45; font-weight: 650 }
button:hover { background: #cab6ff }

.key { display: flex; justify-content: center; align-items: center; gap: 0.5rem; color: var(--muted-foreground) }
.key span { display: flex }
.key i { width: 1.6rem; height: 0.6rem; background: var(--advice); opacity: 0.12 }
.key i:nth-child(2) { opacity: 0.28 }
.key i:nth-child(3) { opacity: 0.62 }

.shade { fill: var(--advice); pointer-events: none }
.shade-1 { opacity: 0.07 }
.shade-2 { opacity: 0.17 }
.shade-3 { opacity: 0.52 }

#marker { pointer-events: none }
.pin rect { pointer-events: auto; cursor: pointer }
.wire { fill: none; stroke: #f1ebff; stroke-width: 1.4; stroke-dasharray: 3 2.5 }
.pin rect { fill: #f1ebff; stroke: #1c0f45; stroke-width: 1 }
.pin path { stroke: #3d1fa3; stroke-width: 1.8; stroke-linecap: round }
.pulse { fill: none; stroke: #f1ebff; stroke-width: 1.2 }

@media (prefers-reduced-motion: no-preference) {
  .pulse { animation: pulse 1.8s ease-out infinite }
}
@keyframes pulse {
  from { scale: 0.7 }
  to { scale: 1.7; opacity: 0 }
}
