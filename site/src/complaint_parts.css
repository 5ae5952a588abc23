.entry { flex-wrap: wrap }
.entry > .entry-taps { display: grid; flex: 0 0 15rem; gap: 0.35rem }
.entry > .finding { flex: 1; margin-inline-start: 0.5rem; white-space: nowrap }
.charged-tap { display: flex; align-items: center; justify-content: space-between; margin: 0 }
.struck, .struck :global(span) { color: var(--muted-foreground); text-decoration: line-through }
.struck :global(.service-icon) { color: white; opacity: 0.45 }
