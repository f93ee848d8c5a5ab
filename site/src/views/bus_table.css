.short { color: var(--short) }
.ready { color: var(--ready) }
.actions { display: flex; gap: 0.2rem }

/* Each column is as wide as its text in the reader's font, and only a long name is cut. */
.buses :global(table) { table-layout: auto; min-width: 0 }
@media (min-width: 60.01rem) {
  .name { display: block; max-width: 11vw; overflow: hidden; text-overflow: ellipsis }
}
