.period.in-force { border-color: var(--success) }
.prices { display: grid; grid-template-columns: repeat(auto-fit, minmax(8.5rem, 1fr)); gap: 1.25rem; margin: 0 }
.prices dt { display: flex; align-items: center; min-height: 1.6rem; margin-bottom: 0.35rem }
.prices dd { margin: 0 }
