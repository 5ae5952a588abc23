.compared { display: flex; flex-wrap: wrap; align-items: start; gap: 1rem 1.5rem }
.compared > .list { flex: 999 1 26rem; min-width: 0; margin: 0 }
.recorded { flex: 1 1 17rem; min-width: 0; padding: 1rem; border: 1px solid var(--border); border-radius: var(--radius) }

/* Beside the records, this leaves room for an added tap's Undo on the same line. */
@media (width >= 40rem) { .compared:has(.recorded) :global(.entry-taps) { flex-basis: 13.5rem; margin: 0 } }
