.fields { display: grid; grid-template-columns: minmax(0, 1fr) minmax(0, 1fr); gap: 0.6rem; padding: 0.4rem 0.6rem 0.6rem; font-size: 0.85rem; align-items: start }
select, input:not([type="checkbox"]) { width: 100%; min-width: 0 }
.shortening { display: grid; gap: 0.25rem }
.input { padding-inline: 0.6rem }
fieldset { grid-column: 1 / -1; display: grid; grid-template-columns: 1fr 1fr; gap: 0.25rem 0.6rem; margin: 0; padding: 0; border: 0 }
legend { font-size: inherit; margin-bottom: 0.25rem; padding: 0 }
footer { grid-column: 1 / -1; display: flex; flex-wrap: wrap; gap: 0.4rem }
footer .danger { margin-left: auto }
