ol, ul { list-style: none; margin: 0; padding: 0; font-variant-numeric: tabular-nums }

.agenda { columns: 2 12rem; column-gap: 0.5rem; font-size: clamp(0.76rem, 1.35cqw, 0.9rem) }
.agenda li { display: flex; gap: 0.4rem; margin: 0; padding: 0.17rem 0.2rem; break-inside: avoid; border-radius: 4px }
.agenda .pointed { background: var(--muted) }
.span { color: var(--muted-foreground); white-space: nowrap }
.name {
  display: block; flex: 1; min-width: 0; min-height: 0; text-align: start; font: inherit; border-radius: 0;
  overflow: hidden; text-overflow: ellipsis; white-space: nowrap;
  padding-left: 0.5rem; border-left: 4px solid var(--tone);
}
/* A moved activity's name wraps, so that its mark never cuts it off. */
.name.moved { white-space: normal; overflow-wrap: anywhere }
.moved b { display: inline-block; font-size: 0.85em; font-weight: 600; color: var(--caution) }
.lost { font-size: 0.85em; align-self: center; color: var(--caution); white-space: nowrap }
.agenda [data-tone="prayer"] .name { font-weight: 600; color: var(--primary-text) }

.totals { display: flex; flex-wrap: wrap; gap: 0.5rem 0.4rem; font-size: 0.76rem }
.totals li { display: grid; flex: 1 0 4.3rem; margin: 0; padding-top: 0.2rem; border-top: 5px solid var(--tone, var(--foreground)); line-height: 1.3 }
.totals span { color: var(--muted-foreground); white-space: nowrap }
