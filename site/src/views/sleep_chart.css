.chart { display: grid; grid-template-columns: 4.2rem minmax(0, 1fr); gap: 0.4rem; margin-block: 0.5rem; font-size: 0.72rem; color: var(--muted-foreground) }
.scale { position: relative }
.scale > * { position: absolute; right: 0; width: 100%; text-align: right; translate: 0 -50%; white-space: nowrap }
.scale b { z-index: 1; color: var(--foreground); background: var(--card) }
svg { display: block; width: 100%; height: 10rem }
.enough { fill: light-dark(#5565a8, #7f8fd6) }
.lacking { fill: var(--short) }
.goal { stroke: var(--foreground); vector-effect: non-scaling-stroke }
.months { grid-column: 2; display: flex }
.months span { flex-basis: 0; overflow: hidden; text-align: center; border-left: 1px solid var(--border); white-space: nowrap }
