.side-by-side { display: grid; grid-template-columns: minmax(0, 1fr); gap: 1rem; align-items: start }
.side-by-side > * { max-width: none }
@media (width >= 74rem) { .side-by-side { grid-template-columns: 32rem minmax(0, 1fr) } }
