.day { display: grid; grid-template-columns: minmax(0, 5fr) minmax(0, 6fr); gap: 0.25rem 1.25rem; align-items: center }
header { grid-column: 1 / -1; display: flex; flex-wrap: wrap; gap: 0.5rem 1rem; align-items: center }
.findings { flex: 1 1 auto; max-width: none; display: flex; flex-wrap: wrap; gap: 0.35rem; margin: 0; padding: 0; list-style: none }
.findings li { margin: 0; white-space: normal }
.controls { display: flex; gap: 0.25rem; margin-left: auto }
h2 { flex: none }

/* The height is fixed so that the band below stays still while it's dragged along. */
.details { display: grid; grid-template-rows: minmax(0, 1fr) auto; gap: 0.75rem; height: 23rem }
.list { overflow-y: auto }

@container (width < 50rem) {
  .day { grid-template-columns: minmax(0, 1fr) }
  .details { height: auto }
}
