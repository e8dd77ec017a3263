.dial { display: block; width: 100%; max-height: 29rem; font-variant-numeric: tabular-nums }
text { text-anchor: middle; dominant-baseline: central; fill: var(--foreground); pointer-events: none }

.sector path { fill: var(--tone); stroke: var(--card); stroke-width: 1; transition: filter 0.12s }
.sector text { fill: var(--tone-ink); font-size: 10.5px }
.sector[data-tone="sleep"] path { stroke: var(--tone) }
.editable { cursor: pointer }
.sector.pointed path { filter: brightness(1.12) saturate(1.3) }

.adhan path { stroke: var(--gold); stroke-width: 2; stroke-linecap: round; pointer-events: none }
.adhan text { font-size: 13px; fill: var(--muted-foreground) }
.adhan .name { font: 600 14px var(--font-heading); fill: var(--foreground) }

.face circle { fill: var(--background) }
.face .tick { stroke: var(--muted-foreground); opacity: 0.6 }
.face text { font-size: 14px; fill: var(--muted-foreground) }
.face .hour { font-size: 11px }
.face .large { font: 600 21px var(--font-heading); fill: var(--foreground) }
.face .date { font-size: 32px }
.sky { fill: var(--gold); pointer-events: none }
