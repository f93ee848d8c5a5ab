.strip { display: flex; flex-wrap: wrap; align-items: end; gap: 0.5rem; min-height: 3.4rem; outline: none }
hgroup { flex: 1 1 9rem; align-self: center; margin: 0 }
hgroup p { color: var(--muted-foreground); font-size: 0.85rem; line-height: 1.3 }
.buttons { display: flex; flex-wrap: wrap; gap: 0.3rem }
