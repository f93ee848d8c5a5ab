#timeline { --who-width: 9rem; position: relative; font-size: 0.88rem }

/* A chosen post is named beside its bus's bay. */
#timeline:has(small + small) { --who-width: 13rem }

.line {
  display: grid;
  grid-template-columns: var(--who-width) minmax(0, 1fr) 9.5rem;
  align-items: center;
  column-gap: 0.9rem;
  padding: 2px 0.4rem;
  border-radius: 6px;
}
.line.selected { background: #6cc7ff1f }
.group { padding: 0.4rem 0; border-top: 1px solid #1f2940 }

.who { display: flex; justify-content: space-between; align-items: baseline; gap: 0.4rem; min-height: 0; padding: 0; opacity: 1 }
.who strong { margin-inline-end: auto; overflow: hidden; text-overflow: ellipsis; white-space: nowrap; font-weight: 500 }
.who small { flex: none; color: var(--muted-foreground) }
.heading .who strong { color: var(--power); font-weight: 700 }
.end { color: var(--ready); font-variant-numeric: tabular-nums }
.heading .end { color: var(--muted-foreground) }
.short .end, strong.who { color: var(--short); white-space: nowrap }

.track { position: relative; grid-column: 2; width: 100%; height: 1.15rem; overflow: visible }
svg.track { background: linear-gradient(to right, #8494b422 1px, transparent 1px) 0 0 / calc(100% / var(--hours)) }
.heading .track { height: 1.9rem; margin-block: 2px }
#site .track { height: 3.2rem }
.hours span { position: absolute; translate: -50%; color: var(--muted-foreground); font-size: 0.78rem }

.stay { --tint: #8494b438 }
.short .stay { --tint: #ff7d8945 }
.power { --tint: var(--power) }
.full { --tint: #1d8f6b }
.load { --tint: #ffc83d4d }
path { fill: var(--tint) }
.rating { fill: none; stroke: #ffc83daa; stroke-dasharray: 4 4; vector-effect: non-scaling-stroke }

.playhead { position: absolute; inset: 1.4rem 0 2rem; align-items: stretch; pointer-events: none }
.playhead .track { height: auto }
.playhead i { position: absolute; inset-block: 0; border-left: 2px solid white }

.key { display: flex; flex-wrap: wrap; gap: 0.2rem 1.2rem; padding: 0.5rem 0.4rem 0; color: var(--muted-foreground) }
.key i { display: inline-block; width: 0.9rem; height: 0.6rem; margin-right: 0.35rem; background: var(--tint) }

@media (max-width: 40rem) {
  #timeline { --who-width: 3.2rem; font-size: 0.78rem }
  #timeline:has(small.chosen) { --who-width: 3.8rem }
  .line { grid-template-columns: var(--who-width) minmax(0, 1fr) 5.2rem; column-gap: 0.5rem; padding-inline: 0 }
  .who small:not(.chosen), .hours span:nth-child(even) { display: none }
  .who:has(.chosen) { flex-direction: column; align-items: stretch; gap: 0; text-align: start }
  .who:has(.chosen) > * { max-width: 100%; font-size: inherit }
}
