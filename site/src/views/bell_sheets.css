.sheets-screen { display: grid; grid-template-columns: minmax(0, 1fr); gap: 1rem 1.5rem; align-items: start; max-width: 80rem; margin-inline: auto }
.papers { display: grid; grid-template-columns: minmax(0, 1fr); gap: 1.5rem }

.leeways { display: grid; grid-template-columns: repeat(3, 1fr); gap: 0.4rem }
.leeways button { display: grid; justify-items: center; gap: 0; padding: 0.4rem; border: 1px solid var(--border); border-radius: var(--radius) }
.leeways [aria-pressed="true"] { color: var(--primary-foreground); background: var(--primary); border-color: var(--primary) }
small { color: inherit; opacity: 0.8 }

.index { max-height: 24rem; margin: 0; padding: 0; overflow-y: auto; list-style: none }
.index li { margin: 0 }
.index button { display: flex; gap: 0.5rem; align-items: baseline; width: 100%; padding: 0.25rem 0.5rem; font-size: 0.85rem; text-align: start; border-radius: var(--radius) }
.index b { min-width: 1.3rem; color: var(--primary-text) }
.index span { flex: 1 }
.index small { max-width: 45%; text-align: end; white-space: normal; overflow-wrap: anywhere }
.empty { overflow-wrap: anywhere }
.index button:hover, .index [aria-current="true"] { background: color-mix(in oklab, var(--primary) 13%, transparent) }

@media screen and (width >= 62rem) {
  .sheets-screen { grid-template-columns: 24rem minmax(0, 1fr) }
}

@media print {
  .choices { display: none }
  .sheets-screen, .papers { display: block }
}
