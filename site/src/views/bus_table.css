.short { color: var(--short) }
.ready { color: var(--ready) }
.actions { display: flex; gap: 0.2rem }
