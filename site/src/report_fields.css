.tap-row { display: flex; gap: 0.5rem; align-items: start; padding: 0.75rem; border-radius: var(--radius); background: var(--muted) }
.tap-row > button { flex: none; margin-top: 1.6rem }
.tap-fields { display: grid; flex: 1; grid-template-columns: repeat(auto-fit, minmax(7.5rem, 1fr)); gap: 0.5rem }
