.routine { display: flex; flex-direction: column; gap: 0.7rem }
header { display: flex; justify-content: space-between; align-items: center }
.segmented { display: flex; flex: none }
.segmented button { flex: 1 1 auto; padding-inline: 0.3rem; font-size: 0.8rem; white-space: nowrap }
.rows { min-height: 0; margin-inline: -0.5rem; padding: 2px 0.5rem; overflow-y: auto; outline: none }

.activities :global(ul) { gap: 0.25rem }
.activities :global(li) { position: relative; display: block; padding: 0; border: 0 }
.activities :global(li > button) { position: absolute; top: 0.4rem; right: 0.2rem; z-index: 1; margin: 0 }

h3 { margin: 0; font: 600 1rem var(--font-sans); overflow-wrap: anywhere }
.own { display: grid; grid-template-columns: minmax(0, 1fr); gap: 0.4rem }
.own header { flex-wrap: wrap; gap: 0.25rem 0.5rem }
.own + h3 { margin-block: 0.75rem 0.4rem }

.activity { flex: 1; min-width: 0; border-left: 5px solid var(--tone); border-radius: 4px }
.activity.open { background: color-mix(in oklab, var(--tone) 14%, var(--card)) }
.summary { display: flex; flex-wrap: wrap; gap: 0 0.5rem; align-items: center; justify-content: space-between; width: 100%; padding: 0.25rem 2.4rem 0.25rem 0.6rem; text-align: start; line-height: 1.35; border-radius: 0 4px 4px 0 }
.summary:hover { background: color-mix(in oklab, var(--tone) 20%, transparent) }
.title { font-weight: 600; overflow-wrap: anywhere }
small { flex-basis: 100%; display: flex; gap: 0.3rem; align-items: center; color: var(--muted-foreground); font-size: 0.78rem }
