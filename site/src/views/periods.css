#periods { display: flex; flex-wrap: wrap; align-items: center; gap: 0.5rem; margin-left: auto; font-size: 0.9rem }
.period { display: flex; border: 1px solid var(--border); border-radius: var(--radius); font-variant-numeric: tabular-nums }
.pair { display: grid; grid-template-columns: repeat(2, minmax(0, 1fr)); gap: 0.75rem }
