.pinned, .mark { color: var(--highlight); white-space: nowrap }
.mark :global(svg) { width: 0.9em; height: 0.9em; margin-inline-start: 0.1em; vertical-align: -0.1em; fill: currentColor }
