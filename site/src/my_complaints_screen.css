.tickets { display: grid; gap: 0.75rem; padding: 0; list-style: none }
.ticket { display: flex; flex-wrap: wrap; align-items: center; gap: 0.5rem 1rem; padding: 1rem; color: inherit; text-decoration: none }
.ticket:hover { border-color: var(--muted-foreground) }
.about { display: grid; flex: 1 1 14rem }
.date { display: grid; width: 3rem; overflow: hidden; border-radius: 0.5rem; background: var(--muted); font-size: 1.25rem; font-weight: 650; text-align: center }
.date small { background: var(--bus-red); color: white; font-size: 0.7rem; text-transform: uppercase }
