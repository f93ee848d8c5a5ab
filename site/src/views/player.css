.player { display: flex; flex: 1 1 19rem; align-items: center; gap: 0.7rem }
.play { flex: none; width: 8.6rem; background: var(--power); border-color: transparent; color: #241a00; font-weight: 650 }
.play:hover { background: #ffd76e }
input { flex: 1; min-width: 0; --primary: var(--power) }
strong { width: 4.2rem; text-align: right; font-variant-numeric: tabular-nums }
