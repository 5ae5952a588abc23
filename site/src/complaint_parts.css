.entry { flex-wrap: wrap; align-items: center }
.entry > .entry-taps { display: grid; flex: 0 0 15rem; gap: 0.35rem; margin-inline-end: 0.75rem }
.entry > .finding { flex: 1; white-space: nowrap }
.entry > :global(.row) { flex: none }
@media (width < 40rem) { .entry > .entry-taps { flex-basis: 100%; margin: 0 } }
.charged-tap { display: flex; align-items: center; justify-content: space-between; margin: 0 }
.struck, .struck :global(span) { color: var(--muted-foreground); text-decoration: line-through }
.struck :global(.service-icon) { color: white; opacity: 0.45 }
