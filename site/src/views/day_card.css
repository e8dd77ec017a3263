.day { display: grid; grid-template-columns: minmax(0, 1fr) minmax(0, 1fr); gap: 0.25rem 1.25rem; align-items: center }
header { grid-column: 1 / -1; display: flex; flex-wrap: wrap; gap: 0.5rem 1rem; align-items: center }
.findings { flex: 1 1 auto; max-width: none; display: flex; flex-wrap: wrap; gap: 0.35rem; margin: 0; padding: 0; list-style: none }
.findings li { margin: 0; white-space: normal }
.controls { display: flex; gap: 0.25rem; margin-left: auto }
.details { display: grid; gap: 1rem }

@container (width < 52rem) {
  .day { grid-template-columns: minmax(0, 1fr) }
}
