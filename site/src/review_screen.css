.history { display: grid; gap: 0.6rem; padding: 0 0 0 0.9rem; border-inline-start: 2px solid var(--border); font-size: 0.9rem; list-style: none }
.history p { margin: 0 }
