.frame { flex: none; width: 100%; height: auto; min-height: 16rem; max-height: 70vh; background: none }
@media (min-width: 60.01rem) {
  .frame { height: max(31.5rem, 100vh - 19rem); max-height: none }
}

/* The zoom buttons stand in a strip of their own, so that they never hide a piece. */
.frame :global(:has(> button[aria-label="Zoom in"])) { flex-direction: column; right: 0; bottom: 0 }
svg { display: block; box-sizing: border-box; padding-right: 2.3rem; width: 100%; height: 100%; user-select: none; touch-action: none }

.asphalt { fill: var(--ground); stroke: #46557a; stroke-width: 1.5 }
.grid { fill: url(#dots) }

.piece { cursor: move; outline: none }
.piece:hover { filter: brightness(1.2) }

.selection, .blocked { fill: none; stroke-width: 1.5; pointer-events: none }
.selection { stroke: var(--highlight) }
.blocked { stroke: var(--short); fill: #ff7d8933; stroke-dasharray: 4 3 }
.corner { fill: var(--highlight); stroke: var(--ground); stroke-width: 1.5; cursor: nwse-resize }
