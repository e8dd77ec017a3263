.paper { display: grid; gap: 1.25rem; padding: clamp(1rem, 4vw, 2.5rem); color: #1c1c1a; background: #fff; box-shadow: 0 1px 3px #0002, 0 8px 24px #0001; print-color-adjust: exact }
p { margin: 0 }
header { display: grid; justify-content: stretch; gap: 0.15rem; padding-bottom: 1rem; text-align: center; border-bottom: 4px double #0f6b55 }
header > * { margin-inline: auto }
.school { font-size: 0.9rem; letter-spacing: 0.12em; text-transform: uppercase; color: #0f6b55; overflow-wrap: anywhere }
h2 { font-size: 1.8rem }
.exception { font-size: 0.9rem; overflow-wrap: anywhere }
.number, footer { color: #5c5a52 }
.special { font-size: 1.15rem; font-weight: 600; color: #0f6b55; overflow-wrap: anywhere }
footer { font-size: 0.78rem }

.timetables { display: grid; grid-template-columns: repeat(auto-fit, minmax(min(18rem, 100%), 1fr)); gap: 1.5rem }
.bells { min-width: 0; font-variant-numeric: tabular-nums }
h3 { margin: 0; font: 600 1.15rem var(--font-heading) }
.bells :global(tr) { --row-background: #fff }
.bells :global(th) { background: #fff }
.bells :global(td) { height: auto; padding-block: 0.28rem }
.bells :global(td:first-child) { width: 8.5rem }
.bells :global(tr:has([data-tone="prayer"])) { --row-background: #e6f2ed; font-weight: 600; color: #0b4a3c }
.time { white-space: nowrap }
.what { display: block; padding-left: 0.5rem; border-left: 4px solid var(--tone); white-space: normal; overflow-wrap: anywhere }
.what[data-tone="prayer"]::after { content: "adhan"; margin-left: 0.5rem; font-size: 0.8em; font-weight: 400 }
.omitted { margin-top: 0.5rem; font-size: 0.85rem; color: #9a5b00 }

@media print {
  .paper { padding: 0; box-shadow: none }
  .paper:not(:last-child) { break-after: page }
}
