@import "stet/look";

@palette { color: #0f6b55; gray: warm }

:root {
  --font-heading: "Iowan Old Style", "Palatino Linotype", Palatino, Georgia, serif;
  --spacing: 3.5px;
  --gold: #f2c14e;
  --paper: light-dark(#f6f2e8, #0f0e0c);
  --caution: light-dark(#9a5b00, #f0b95c);
  --short: light-dark(#c2383d, #ff8589);
}

html, body { background: var(--paper) }
h2 { margin: 0; font: 600 1.4rem/1.25 var(--font-heading) }
[role="alertdialog"] h2 { margin-bottom: 0.9rem }
.card { background: var(--card) }

/* The colors that the dial, the band and the lists share. */
[data-tone] { --tone-ink: #20232b }
[data-tone="prayer"] { --tone: light-dark(#0f6b55, #178268) }
[data-tone="lesson"] { --tone: #7db2e8 }
[data-tone="recitation"] { --tone: #f0c75e }
[data-tone="study"] { --tone: #b79ce4 }
[data-tone="meal"] { --tone: #f29a76 }
[data-tone="rest"] { --tone: #eebfd2 }
[data-tone="living"] { --tone: #b3d18c }
[data-tone="free"] { --tone: light-dark(#f0ebdf, #33363a) }
[data-tone="sleep"] { --tone: light-dark(#27305a, #2b3568) }

.drawings { container-type: inline-size; display: grid; gap: 1rem; min-width: 0 }
.card.stack { gap: 0.75rem }
.settings { gap: 0.5rem 1.5rem; align-items: center }
.verdict { margin: 0 }
.note { margin: 0; font-size: 0.8rem; color: var(--muted-foreground) }

main { max-width: 100rem; margin-inline: auto; padding: 1rem }

.masthead {
  display: flex; flex-wrap: wrap; gap: 0.5rem 2rem; align-items: center;
  padding: 0.7rem max(1.25rem, 50vw - 49rem);
  color: #fff; background: #0b4a3c url(./stars.svg); border-bottom: 3px solid var(--gold);
}
.masthead hgroup { display: block; min-width: 0 }
.masthead h1 { margin: 0; font: 600 1.4rem/1.2 var(--font-heading) }
.masthead hgroup p { margin: 0; font-size: 0.85rem; color: #cfe5dc; overflow-wrap: anywhere }
.masthead .tools { display: flex; margin-left: auto }
.tools > .ghost { color: inherit }
.tools > .ghost:hover { background: #ffffff22 }
.masthead :focus-visible:not(dialog *) { outline: 2px solid var(--gold) }

.masthead hgroup .link { color: var(--gold); font-size: inherit; text-decoration: underline }
.masthead [role="tablist"] { gap: 0.2rem; max-width: 100%; border: 0; box-shadow: none; overflow-x: auto }
.masthead [role="tab"] { padding: 0.4rem 0.85rem; color: #cfe5dc; border: 0; border-radius: 2rem; box-shadow: none }
.masthead [role="tab"]:hover { color: #fff; background: #ffffff1a }
.masthead [role="tab"][aria-selected="true"] { color: #0b3a30; background: #f6f2e8 }
.masthead .count { margin-left: 0.4rem; padding: 0 0.4rem; font-size: 0.75rem; color: #fff; background: #c2383d; border-radius: 1rem }

main > .alert { margin-bottom: 1rem }
[role="tabpanel"] { margin: 0; padding: 0 }

.halves { display: grid; grid-template-columns: repeat(auto-fit, minmax(min(30rem, 100%), 1fr)); gap: 1rem; align-items: start; max-width: 80rem; margin-inline: auto }
.halves > *, .halves .stack > * { min-width: 0 }
.pasted { width: 100%; height: 10rem; field-sizing: fixed; tab-size: 12; font: 0.8rem/1.5 ui-monospace, monospace }

.planner { display: grid; grid-template-columns: minmax(0, 1fr); gap: 1rem; align-items: start }

@media (width >= 62rem) {
  .planner { grid-template-columns: minmax(0, 1fr) 23rem }
  .planner > .routine { position: sticky; top: 1rem; max-height: calc(100dvh - 2rem) }
}

@media (width < 72rem) {
  .masthead { flex-flow: row wrap; gap: 0.5rem }
  .masthead hgroup { flex: 1 }
  .masthead [role="tablist"] { order: 1; flex-basis: 100% }
}

@media (width < 34rem) {
  main { padding: 0.5rem }
  .masthead h1 { font-size: 1.15rem }
  .masthead hgroup p { font-size: 0.75rem }
  .masthead [role="tablist"] { flex-wrap: wrap }
  .masthead [role="tab"] { flex: 1 0 30%; justify-content: center; padding-inline: 0.3rem; font-size: 0.85rem }
}

@page { margin: 14mm }

@media print {
  html, body { background: none }
  main { padding: 0 }
  .masthead { display: none }
}
