.verdict { min-height: 15.6rem }
.verdict h2 { font-size: 1.45rem; letter-spacing: -0.01em }
.verdict.short h2 { color: var(--short) }
.verdict.ready h2 { color: var(--ready) }

h3 { margin: 0.4rem 0 0; color: var(--muted-foreground); font-size: 0.85rem; font-weight: 500 }
ol { margin: 0; padding-left: 1.2rem }
ol li { display: list-item; border: none }
#closest b { color: var(--ready) }

.tally { display: flex; gap: 2px }
.verdict > :not(ul) { flex: none }
.tally i { flex: 1; height: 6px; border-radius: 2px; background: var(--ready) }
.tally i.short { background: var(--short); order: 1 }

dl { display: flex; justify-content: space-between; gap: 0.75rem; margin: 0 }
dt { color: var(--muted-foreground); font-size: 0.78rem }
dd { margin: 0; font-weight: 650; font-variant-numeric: tabular-nums }

#least-supply { display: flex; align-items: center; gap: 0.5rem; height: 1.9rem }
#least-supply span { color: var(--muted-foreground); font-size: 0.78rem }
#least-supply b { font-weight: 650; font-variant-numeric: tabular-nums }
#least-supply button { margin-left: auto }

ul { list-style: none; margin: 0; padding: 0; max-height: 22rem; overflow-y: auto }
li {
  display: grid;
  grid-template-columns: 1fr auto;
  margin: 0;
  padding: 0.45rem 0;
  border-top: 1px solid var(--border);
}
li button { justify-self: start; color: inherit }
li b { color: var(--short); font-weight: 600; font-size: 0.88rem }
li small { grid-column: 1 / -1; color: var(--muted-foreground); line-height: 1.35 }
