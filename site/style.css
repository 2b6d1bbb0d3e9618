@import "stet/look";

@palette { color: #e0a73c; gray: warm }

:root {
  --font-heading: "Iowan Old Style", "Palatino Linotype", Palatino, "Book Antiqua", Georgia, serif;
  --radius: 6px;
  --night: #17141c;
  --plaster: #ece2cb;
  --ink: #382c24;
  --red-chalk: #b8492c;
  --lapis: #24509c;
  --gold: #e0a73c;
  background: var(--night);
}

body { background: var(--night) }

/* The page is as wide as lets both pictures fit the window's height. */
.page {
  width: min(100%, max(60rem, (100dvh - 13.5rem) * 1.86 + 10rem));
  margin-inline: auto;
  padding: 0.6rem 1rem 0;
  background: var(--night);
}

.masthead { display: flex; flex-wrap: wrap; align-items: baseline; gap: 0 1rem }
.masthead h1 { margin: 0; font-size: 1.7rem; font-weight: 500; color: var(--plaster) }
.masthead p { margin: 0; font: italic 1.05rem var(--font-heading); color: var(--muted-foreground) }

.workshop { display: grid; grid-template: auto 1fr / 5.6rem 80fr 106fr; gap: 0 1rem; margin-top: 0.4rem }
.patterns, .bench { grid-row: span 2 }
.workshop > section { display: flex; flex-direction: column; gap: 0.5rem; min-width: 0 }
.tools { display: flex; align-items: center; gap: 0.4rem; min-height: 2.4rem }
.tools .end, .inspector .end { margin-inline-start: auto }
.inspector { display: flex; flex-wrap: wrap; align-items: center; gap: 0.4rem; min-height: 2.25rem }
.inspector > select { flex: 1 1 0; width: 0; min-width: 7rem; max-width: 12.5rem; text-overflow: ellipsis }
.repeat, .width { display: flex; align-items: center; gap: 0.4rem }
.repeat select { width: 4rem }
.width input { width: 3.6rem; font-variant-numeric: tabular-nums }
.stepper { display: flex; align-items: center }
.stepper output { min-width: 4.6rem; text-align: center; font-variant-numeric: tabular-nums }
.note { margin: 0; font: italic 1rem/1.3 var(--font-heading); color: var(--plaster) }
.bench .alert { margin: 0; padding-block: 0.3rem }
.note.refused { color: #ffab8f }

/* The pattern book */

.patterns h2 { display: flex; align-items: center; justify-content: center; min-height: 2.4rem; margin: 0; font-size: 1rem; font-weight: 500 }
.patterns > div { display: flex; flex-direction: column; gap: 0.4rem }

.patterns button, .earlier button {
  display: grid;
  justify-items: center;
  gap: 0.2rem;
  padding: 0.45rem 0.2rem 0.3rem;
  border-radius: var(--radius);
  background: #221e29;
  color: #cfc2a8;
  font-size: 0.75rem;
  white-space: nowrap;
}

.patterns button:hover, .earlier button:hover { background: #302a39; color: var(--gold) }
.patterns svg { width: auto; height: clamp(2.6rem, 9.5dvh, 5.6rem); fill: none; stroke: currentColor; stroke-width: 10 }

/* The earlier windows are in a row under the building site, so nothing shifts when they appear. */

.workshop > .earlier { grid-area: 2 / 3; flex-direction: row; align-items: center; align-self: start }
.earlier h2 { flex: 0 0 min-content; margin: 0; font-size: 1rem; font-weight: 500; line-height: 1.2 }
.earlier ol { display: flex; gap: 0.3rem; min-width: 0; margin: 0; padding: 4px; list-style: none; overflow-x: auto; scrollbar-width: thin }
.earlier li { flex: none; margin: 0 }
.earlier button { padding: 0.15rem }
.earlier svg { width: 2.8rem; height: 3.5rem; fill: none; stroke: currentColor; stroke-width: 14 }
.earlier .lobes { stroke-width: 9 }

/* The tracing floor */

.floor {
  display: block;
  width: 100%;
  border-radius: var(--radius);
  background: radial-gradient(ellipse at 45% 35%, #f5edda, var(--plaster) 55%, #d9cbab);
  cursor: crosshair;
  touch-action: none;
  user-select: none;
  fill: none;
  stroke-linecap: round;
  stroke-linejoin: round;
}

.floor.moving { cursor: move }
.easel { position: relative }
.suggestion { position: absolute; top: 0.6rem; left: 0.6rem; background: var(--lapis); color: #fff }
.floor * { pointer-events: none }
.grid { stroke: var(--ink); stroke-opacity: 0.1 }
.axis { stroke: var(--ink); stroke-opacity: 0.22; stroke-dasharray: 14 6 2 6 }
.guide path { stroke: var(--red-chalk); stroke-opacity: 0.5; stroke-width: 4; stroke-dasharray: 1 11 }
.guide text { fill: #6f5d4b; font: italic 27px var(--font-heading); text-anchor: middle }
.chalk { stroke: var(--red-chalk); stroke-width: 4 }
.sketch { stroke: var(--red-chalk); stroke-opacity: 0.38; stroke-width: 3 }
.construction { stroke: var(--ink); stroke-opacity: 0.45 }
.swept { stroke: var(--lapis); stroke-opacity: 0.4; stroke-dasharray: 3 5 }
.mark { stroke: var(--ink); stroke-width: 3; stroke-linejoin: miter; stroke-miterlimit: 8 }
.mark.chosen { stroke: var(--lapis); stroke-width: 4 }
.mark .foil { stroke-width: 2 }
.touch { fill: var(--gold); stroke: var(--ink); stroke-width: 1.5 }
.count circle { fill: var(--red-chalk) }
.count text { fill: #fff; font: 600 13px var(--font-sans); text-anchor: middle }
.compass { stroke: #9a6b1c; stroke-width: 6; stroke-linejoin: round }
.hinge { fill: var(--gold); stroke: #6b4710; stroke-width: 2 }
.rule { stroke: #a87b3e; stroke-opacity: 0.75; stroke-width: 18; stroke-linecap: square }

/* The building site */

.site { display: block; width: 100%; border-radius: var(--radius) }
.tools select { width: auto }
.page .zoomable-buttons { inset: auto auto 0.15rem 50%; translate: -50%; scale: 0.8; transform-origin: bottom }
.crane-button { min-width: 7.5rem }
.progress { display: flex; align-items: center; gap: 1rem }
.progress input { flex: 1; min-width: 0 }
.tally { min-width: 10.5rem; margin: 0; font: italic 1rem var(--font-heading); color: var(--plaster); text-align: end }

/* On a narrow screen the pictures are one above the other, and the patterns are in a row. */

@media (max-width: 56rem) {
  .page { max-width: 34rem; padding: 0.6rem 0.6rem 1.5rem }
  .masthead h1 { font-size: 1.5rem }
  .workshop { grid-template: none / minmax(0, 1fr); gap: 0.7rem }
  .patterns, .bench, .workshop > .earlier { grid-area: auto }
  .patterns h2 { display: none }
  .patterns > div { flex-direction: row; gap: 0.3rem }
  .patterns button { flex: 1 1 0; min-width: 0; font-size: 0.66rem }
  .patterns svg { height: 2.6rem }
  .tools { flex-wrap: wrap; gap: 0.25rem }
  .tools button:not(.icon) { padding-inline: 0.55rem }
  .crane-button { min-width: 6.2rem }
  .inspector > select { min-width: 5.5rem; max-width: none }
  .note { min-height: 2.6em }
}
