.columns { --gap: 1rem; align-items: stretch }
.bars { display: grid; grid-template-columns: auto minmax(0, 1fr) auto; gap: 0.6rem 1rem; padding: 0; list-style: none }
.bars li { display: grid; grid-column: 1 / -1; grid-template-columns: subgrid; align-items: center; margin: 0 }
.bars progress { width: 100% }
