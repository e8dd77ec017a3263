.day { display: grid; grid-template-columns: minmax(0, 4fr) minmax(0, 5fr); gap: 0.25rem 0.75rem; align-items: center }
header { grid-column: 1 / -1; display: flex; flex-wrap: wrap; gap: 0.5rem 1rem; align-items: center }
.findings { flex: 1 1 auto; max-width: none; display: flex; flex-wrap: wrap; gap: 0.35rem; margin: 0; padding: 0; list-style: none }
.findings li { margin: 0; white-space: normal }
.entry { max-width: 100%; overflow-wrap: anywhere }
.controls { display: flex; gap: 0.25rem; margin-left: auto }
h2 { flex: none }

/* The height is fixed so that the band below stays still while it's dragged along. */
.list { display: grid; align-content: safe center; height: 21rem; overflow-y: auto }
.key { grid-column: 1 / -1; margin-top: 0.25rem }

@container (width < 47rem) {
  .day { grid-template-columns: minmax(0, 1fr) }
  .list { height: auto }
}
