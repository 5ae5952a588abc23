.trips { display: grid; gap: 0.75rem; padding: 0; list-style: none }
.trip { padding: 0.75rem 1rem; border-radius: var(--radius); background: var(--muted) }
.trip > p { display: flex; max-width: none; flex-wrap: wrap; justify-content: space-between; gap: 0 1rem; margin: 0 0 0.75rem; font-size: 0.9rem }
.line { position: relative; display: grid; grid-template-columns: 100%; align-items: start; gap: 0.4rem; margin-inline: 1.25rem }
.line::before, .line::after { content: ""; position: absolute; border-radius: 4px; background: var(--bus-yellow) }
.line::before { inset: calc(1rem - 4px) 0 auto; height: 8px }
.line::after { inset: 0.25rem -3px auto auto; width: 6px; height: 1.5rem }
.stop { z-index: 1; display: grid; grid-column: 1; justify-items: center; gap: 0.15rem; width: 4.5rem; translate: -50%; font-size: 0.8rem; font-weight: 600 }
.ring { display: grid; padding: 0.2rem; border-radius: 50%; background: var(--muted) }
.wrong .ring { box-shadow: 0 0 0 2px var(--destructive) }
.excess { padding: 0 0.45rem; border-radius: 1rem; background: var(--bus-red); color: white }
