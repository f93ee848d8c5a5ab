.player { position: relative; display: flex; flex: 1 1 19rem; min-width: 0; align-items: center; gap: 0.7rem }
.play { flex: none; width: 8.6rem; background: var(--power); border-color: transparent; color: #241a00; font-weight: 650 }
.play:hover { background: #ffd76e }
input { flex: 1; min-width: 0; width: 0 }
strong { flex: none; width: 4.2rem; text-align: right; font-variant-numeric: tabular-nums }

/* It hangs in the gap under the slider, so that neither that nor the plan moves when it appears. */
#site-meter { position: absolute; top: calc(100% - 0.3rem); right: 0; color: var(--power); line-height: 1rem; font-variant-numeric: tabular-nums }
