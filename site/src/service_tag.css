.service { display: inline-flex; align-items: center; gap: 0.45rem; vertical-align: middle; white-space: nowrap }
.service-icon { display: inline-grid; flex: none; place-items: center; width: 1.6rem; height: 1.6rem; border-radius: 50%; color: white }
.service-icon :global(svg) { width: 0.95rem; height: 0.95rem }
.service-trunk { background: var(--bus-red) }
.service-zonal { background: #1d5fb4 }
.service-feeder { background: #2b7d3b }
.service-cable { background: #7a3fa0 }
