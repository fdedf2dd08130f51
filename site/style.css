@import "stet/look";

@palette { color: #a8352a; gray: warm }

:root {
  --font-heading: "Iowan Old Style", Palatino, Georgia, "Liberation Serif", serif;
  --font-size: 14px;
  --radius: 6px;
  --night: #1d2830;
  --cream: #fbf6e8;
  --rule: #e2d8bf;
  --ink: #3a3028;
  --sun: #dd8a00;
  --landmarks: #1b8757;
  --compass: #7442c8;

  /* The map is as large as the window's height allows. */
  --map-width: max(34rem, (100dvh - 124px) * 10 / 7);
}

html, body { background: var(--night) }

.game {
  max-width: calc(var(--map-width) + 520px);
  margin: 0 auto;
  padding: 0 16px 32px;
  background: none;
}

.game > main {
  display: grid;
  grid-template-columns: minmax(0, var(--map-width)) minmax(370px, 1fr);
  gap: 14px;
}

.unreadable { margin: 0 0 14px; background: var(--cream); color: var(--ink) }

.chart { align-self: start; overflow: hidden; border-radius: 10px; background: var(--cream) }
.sheet { position: relative; width: 100%; overflow: hidden; background: #f3ead0 }
.land { position: relative; transform-origin: 0 0; outline: 2px solid #b3a381 }
.sheet canvas { display: block; width: 100% }

.sheet :is(#air, #overlay) { position: absolute; inset: 0 }
.sheet .layer { position: absolute; inset: 0; width: 100%; height: 100%; pointer-events: none }
.sheet .choosing { cursor: crosshair }

/* The panel is at least as tall as the map beside it, and scrolls if it has more to say. */
.panel {
  display: flex;
  flex-direction: column;
  contain: size;
  min-height: min(40rem, 100dvh - 78px);
  overflow: hidden;
  border-radius: 10px;
  background: var(--cream);
  color: var(--ink);
}
.panel [role="tablist"] { flex: none; margin: 0; padding-inline: 16px }
.panel [role="tabpanel"] { display: flex; flex: 1; flex-direction: column; min-height: 0; margin: 0; padding: 0 }
.panel-body { display: flex; flex: 1; flex-direction: column; gap: 10px; padding: 14px 16px; overflow-y: auto }
.panel-body > * { flex: none; margin: 0 }
.panel h2 { font-family: var(--font-heading); font-size: 23px; line-height: 1.15 }

.panel > footer { display: flex; gap: 8px; padding: 8px 16px; border-top: 1px solid var(--rule) }
.remark { font-family: var(--font-heading); font-size: 14.5px; font-style: italic; line-height: 1.25 }
#next-step { flex: 1; min-height: 38px; font-size: 15px }

.cue-sun { --cue: var(--sun) }
.cue-landmarks { --cue: var(--landmarks) }
.cue-compass { --cue: var(--compass) }

.portrait { flex: none; width: 38px; height: 35px }
.trust-bar { display: flex; gap: 1px; height: 7px; overflow: hidden; border-radius: 4px }
.trust-bar span { background: var(--cue) }
.compass-error { display: inline-flex; align-items: center; gap: 3px; white-space: nowrap }
.compass-error svg { width: 14px; height: 14px }
.compass-error circle { fill: #fff; stroke: #b3a381 }
.compass-error path { fill: var(--compass) }

.keenness { display: grid; gap: 2px }
.pips { display: flex; gap: 1.5px }
.pips i { width: 7px; height: 7px; border-radius: 50%; background: #e4dcc6 }
.pips .sure { background: var(--cue) }
.pips .possible { background: #fff; box-shadow: inset 0 0 0 1.5px var(--cue) }

.medal { display: inline-grid; place-items: center; width: 16px; height: 16px; border-radius: 50%; color: #2b2118; font-size: 10.5px; font-weight: 700; line-height: 1 }
.medal-gold { background: #f0c233; box-shadow: inset 0 0 0 1px #b98c0d }
.medal-silver { background: #d5d9de; box-shadow: inset 0 0 0 1px #959ba4 }
.medal-bronze { background: #dba273; box-shadow: inset 0 0 0 1px #a36a3c }

button.row-link { color: var(--ink); font-weight: 600; text-align: left; text-decoration: underline #b3a381; text-underline-offset: 3px; white-space: normal }
button.row-link:focus-visible::after { inset-inline: -6px }
button.row-link:disabled { opacity: 1; text-decoration: none }

/* A table with a row for each flight. There can be thirty, so its cards have three cells to a line. */
.flights tr:has(.race:not([aria-current])):not(:hover) { --row-background: #f9eec9 }
@container (width <= 48rem) {
  .flights tbody tr { display: grid; grid-template-columns: 1.8fr 1.35fr 1fr; align-items: start; gap: 3px 6px; padding: 8px 6px }
  .flights tbody tr::before, .flights tbody tr::after { display: none }
  .flights tbody tr > :first-child { grid-column: 1 / -1 }
  .flights tbody tr > :not(:first-child) { min-width: 0; padding: 0; font-size: 13px; line-height: 1.25 }
  .flights tbody tr > :not(:first-child)::before { display: block; float: none; width: auto; margin: 0; font-size: 11.5px }
}

@media (max-width: 860px) {
  .panel { contain: none; min-height: 0; overflow: clip }
  .panel > footer { position: sticky; bottom: 0; background: var(--cream) }
  .game { padding-inline: 8px }
  .game > main { grid-template-columns: minmax(0, 1fr) }
}

/* Forced colors take away backgrounds and shadows. The map, the cues and the medals keep theirs. */
@media (forced-colors: active) {
  .sheet, .trust-bar, .pips, .medal { forced-color-adjust: none }
  .pips i:not(.sure, .possible) { background: CanvasText; scale: 0.3 }
  .pips .possible { background: none }
  span.danger { font-weight: 700; text-decoration: underline wavy; text-underline-offset: 2px }
  button.row-link[aria-current] { outline-color: CanvasText; color: HighlightText; text-decoration-color: currentColor }
}
