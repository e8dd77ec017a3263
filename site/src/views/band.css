.year { display: grid; gap: 0.6rem }
header { display: flex; flex-wrap: wrap; gap: 0.25rem 1rem; align-items: center }
h2 { flex: none }
header p { margin: 0; max-width: none; flex: 1 1 12rem; font-size: 0.85rem }

.band { --height: 19rem; display: grid; grid-template-columns: auto minmax(0, 1fr) 3rem; gap: 0.4rem; font-size: 0.72rem; color: var(--muted-foreground) }
.scrubber { position: relative; cursor: ew-resize; touch-action: pan-y; user-select: none }
svg { display: block; width: 100%; height: var(--height); margin-bottom: 0.25rem; background: var(--tone); border-radius: 4px }
.area { fill: var(--tone) }
.adhan-line { fill: none; stroke: var(--gold); stroke-width: 1; vector-effect: non-scaling-stroke }
.cursor { position: absolute; top: 1.3rem; height: calc(var(--height) + 3.5rem); width: 2px; margin-left: -1px; background: var(--foreground); box-shadow: 0 0 0 1px var(--card); border-radius: 1px }

.strip { position: relative; height: 1.4rem; line-height: 1.15rem; white-space: nowrap }
.strip.thin { height: 0.9rem; line-height: 0.9rem }
.mark { position: absolute; top: 0; height: 1.15rem; min-width: 2px; text-align: center; container-type: inline-size }
.sheets .mark { background: var(--muted); border-right: 1px solid var(--card); border-radius: 3px }
.sheets .current { background: var(--primary); color: var(--primary-foreground) }
.calendar .mark { overflow: hidden; text-overflow: ellipsis; color: #20232b; background: var(--gold); border-radius: 3px }
.calendar [data-kind="holiday"] { background: #8fd3bd }
.short, .crowded { background: linear-gradient(var(--border) 0 0) center / 100% 1px no-repeat }
.thin .mark { top: 0.2rem; height: 0.5rem; border-radius: 2px }
.short .mark { background: var(--short) }
.crowded .mark { background: var(--caution) }
.months .mark { border-left: 1px solid var(--border) }
.fasts { position: absolute; inset: 1.75rem 0 auto }
.fasts .mark { display: flex; justify-content: center; color: var(--gold); border-bottom: 2px solid }

/* A label that has no room is left off. */
@container (width < 0.8rem) { .sheets span { display: none } }
@container (width < 1.2rem) { .months span, .fasts span, .calendar span { display: none } }

.margin.left { text-align: right }
.hours { position: relative; height: var(--height); margin-bottom: 0.25rem }
.hours span { position: absolute; translate: 0 -50% }
.left .hours span { right: 0 }
.right { color: var(--primary-text); font-weight: 600 }

@media (width < 40rem) {
  .band { grid-template-columns: auto minmax(0, 1fr); font-size: 0.6rem }
  .right { display: none }
  header { justify-content: space-between }
  header p { order: 1; flex-basis: 100% }
}
