header { margin: 0 }
h2, .link { overflow-wrap: anywhere }
.link { height: auto; white-space: normal; text-align: start }
.link[aria-current="true"] { font-weight: 700 }
.card :global(tr:has([aria-current="true"])) { --row-background: color-mix(in oklab, var(--primary) 10%, var(--card)) }
.dates { display: flex; flex-wrap: wrap; gap: 0 0.5rem; align-items: center }
