.reserves { display: grid; grid-template-columns: auto minmax(0, 1fr) minmax(0, 1fr); gap: 0.35rem 0.75rem; align-items: center }
.reserves small { color: var(--muted-foreground) }
input, select { width: 100%; min-width: 0 }
.ramadan { display: grid; grid-template-columns: repeat(auto-fit, minmax(14rem, 1fr)); gap: 0.75rem }
