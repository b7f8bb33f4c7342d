@import "stet/look";
@palette { color: #d9a441; gray: warm; }

:root {
  --font-size: 14px;
  --spacing: 3.5px;
  --radius: 6px;
  --font-heading: "Iowan Old Style", "Palatino Linotype", Palatino, Georgia, serif;
  --paper: #221d17;
  --rule: #3d352a;
  --wheat: #e6bb62;
  --kept: #d9a6f7;
}

body { margin: 0; }

main {
  display: grid;
  grid-template: "bar bar" auto "map panel" minmax(0, 1fr) "section panel" clamp(120px, 24dvh, 260px) / minmax(0, 1fr) 300px;
  height: 100dvh;
  background: var(--paper);
}

.first-screen { display: contents; }

/* The bar */

.first-screen > header {
  grid-area: bar;
  display: flex;
  flex-wrap: wrap;
  align-items: center;
  gap: 6px 22px;
  padding: 8px 16px;
  border-bottom: 1px solid var(--rule);
}

h1 { margin: 0; font-size: 1.3rem; font-weight: 500; font-style: italic; }
.date { display: flex; align-items: baseline; gap: 10px; width: 13.5rem; margin: 0; }
.date strong { font: 600 1.3rem var(--font-heading); font-variant-numeric: lining-nums tabular-nums; color: var(--wheat); }
.date span, .note { color: var(--muted-foreground); }
button[aria-pressed="true"] { background: var(--wheat); border-color: var(--wheat); color: #241a08; }
.actions { display: flex; flex: 1; }
.actions .end { margin-left: auto; }
.help { max-width: 40rem; }
.help h2 { outline: none; }
.help .shortcuts { font-size: 0.85rem; }

/* The map */

.stage { grid-area: map; position: relative; overflow: hidden; background: #1d2814; }
.surface { position: absolute; inset: 0; touch-action: none; cursor: crosshair; }
.surface:focus-visible { outline-offset: -3px; }
.surface.moving { cursor: grab; }
canvas { display: block; width: 100%; height: 100%; }
.no-gpu { position: absolute; inset: 1rem 1rem auto; }
.toolbar { position: absolute; left: 10px; right: 120px; bottom: 10px; display: flex; align-items: center; gap: 10px; pointer-events: none; }
.toolbar .segmented { flex: none; pointer-events: auto; box-shadow: 0 2px 10px #0008; }
.hint { margin: 0; padding: 5px 10px; border-radius: var(--radius); background: #17130fcc; font-size: 0.9rem; line-height: 1.3; }

/* The section */

figure { grid-area: section; position: relative; display: grid; grid-template-rows: auto minmax(0, 1fr); margin: 0; }
figcaption { order: -1; display: flex; gap: 18px; margin: 0; padding: 3px 12px; overflow: hidden; font-size: 0.85rem; white-space: nowrap; color: var(--muted-foreground); }
.key::before { content: ""; display: inline-block; width: 10px; height: 10px; margin-right: 6px; vertical-align: -1px; border-radius: 2px; }
.key.start { color: var(--foreground); }
.key.start::before { border-radius: 50%; background: #e8663c; outline: 1.5px solid #fff3cf; }
.key.topsoil::before { background: #7a563c; }
.key.chalk::before { background: #e9e2cc; }
.key.first::before { width: 18px; height: 5px; border-top: 2px dashed #fff3cf; border-radius: 0; }

/* The caption has no room for this one on a phone, so it lies over the section's sky. */
.key.kept { position: absolute; top: 2.1em; right: 6px; padding: 0 8px; border-radius: var(--radius); background: #17130fcc; color: var(--kept); }
.key.kept::before { width: 18px; height: 5px; border-top: 3px solid #b04ae8; border-radius: 0; }

/* The panel */

aside { grid-area: panel; overflow-y: auto; border-left: 1px solid var(--rule); }
aside section { display: grid; gap: 9px; padding: 13px 16px; border-bottom: 1px solid var(--rule); }
aside h2 { margin: 0; }
h2 { font-size: 1.15rem; font-weight: 500; font-style: italic; }
.note { margin: 0; font-size: 0.85rem; line-height: 1.35; }
.choices { display: grid; grid-template-columns: 1fr 1fr; gap: 5px; }

.plowing svg circle { fill: #5b412e; }
.plowing svg.grass circle { fill: #4c7433; }
.plowing path { fill: none; stroke-linecap: round; stroke-linejoin: round; }
.plowing .furrows { stroke: #32231a; stroke-width: 0.8; }
.plowing .tosses { stroke: #fff3cf; stroke-width: 0.9; }
.plowing .note { min-height: 4em; }

.sun, .plowing { display: grid; grid-template-columns: 80px 1fr; gap: 0 14px; align-items: center; }
:is(.sun, .plowing) svg { grid-row: span 2; width: 80px; height: 80px; }
.sun svg { cursor: grab; touch-action: none; }
.sun .horizon { fill: #2e3b4e; stroke: #b9784a; stroke-width: 0.05; }
.sun .ring { fill: #3a4f6b; }
.sun line { stroke: var(--wheat); stroke-width: 0.04; }
.sun .knob { fill: #ffdf8e; }
aside label { gap: 0; font-size: 0.85rem; font-weight: 400; }
aside input[type="range"] { min-height: 0; height: 20px; }
aside label.plow { align-items: center; gap: 8px; min-height: 24px; margin-block: -7px; }

.travel form { display: grid; grid-template-columns: auto 5.5rem auto minmax(0, 1fr); align-items: center; gap: 8px; }
aside .travel { padding-block: 8px; }
.travel:focus { outline: none; }
.beside { display: flex; align-items: center; justify-content: space-between; gap: 8px; }
.travel input { min-width: 0; }
.travel progress { width: 100%; }
.note.danger { color: #f0907a; }

aside .field { min-height: 243px; box-sizing: border-box; align-content: start; }
.title { display: flex; align-items: baseline; justify-content: space-between; }
aside dl, aside dd { margin: 0; }
aside dt { font-size: 0.85rem; font-weight: 400; color: var(--muted-foreground); }
.figures { display: flex; justify-content: space-between; }
.figures dd { font: 600 1.2rem var(--font-heading); font-variant-numeric: lining-nums tabular-nums; }
.keeping { display: flex; gap: 5px; outline: none; }
.keeping button { flex: auto; }
.compared { display: grid; grid-template-columns: auto 1fr 1fr; gap: 0 10px; align-items: baseline; text-align: right; }
.compared dl { display: contents; }
.compared p { margin: 0; font-size: 0.85rem; font-weight: 600; }
.compared p:first-child { grid-column: 2; }
.compared dt { text-align: left; }
.compared dd { font: 600 1.05rem/1.35 var(--font-heading); font-variant-numeric: lining-nums tabular-nums; }
.compared dd:nth-of-type(-n + 2) { font: 0.85rem/1.2 var(--font-sans); }
.compared .kept { color: var(--kept); }
.accounts { display: grid; grid-template-columns: auto 1fr auto; gap: 0 12px; font-size: 0.85rem; font-variant-numeric: tabular-nums; }
.accounts dd { text-align: right; }
.harvest p { margin: 0 0 4px; font-size: 0.85rem; color: var(--muted-foreground); }
.harvest strong { color: var(--wheat); }
.harvest svg { display: block; width: 100%; height: 54px; fill: none; }
.harvest path { stroke: var(--rule); }
.harvest polyline { stroke: var(--wheat); stroke-width: 2; stroke-linejoin: round; }
.history ol { margin: 0 -8px; padding: 0; list-style: none; }
.history li { margin: 0; }
.history li button { display: block; width: 100%; padding: 5px 8px; border-radius: var(--radius); text-align: left; white-space: normal; }
.history li button:hover { background: var(--rule); }
.history li .note { display: block; }
.history strong { color: var(--wheat); }
.history .ahead strong { color: var(--muted-foreground); }

/* The notices lie over the section, which has no controls, and scroll with it. */

.stage { anchor-name: --map; }
figure { anchor-name: --section; }
.toasts {
  --toasts-inset: auto calc(anchor(right) + 6px) calc(anchor(bottom) + 3px) auto;
  position: absolute;
  position-anchor: --section;
  width: min(anchor-size(--section width) - 12px, 540px);
  max-width: none;
}
.toast { margin: 2px 0 0; padding: 2px 4px 2px 10px; gap: 4px; font-size: 0.85rem; line-height: 1.15; }

/* If the section may be below the first screen, they lie over the map, unless the bar's menu does.
   The notices come after .first-screen, and move into a dialog while one is open. */
@media (max-width: 700px) and ((max-height: 700px) or (min-aspect-ratio: 1/2)) {
  .first-screen:not(:has([aria-expanded="true"])) ~ * .toasts:not(dialog *) {
    --toasts-inset: calc(anchor(top) + 46px) calc(anchor(right) + 6px) auto auto;
    position-anchor: --map;
  }
}

/* A dialog's buttons are always below the middle of the window. */
dialog .toasts { --toasts-inset: 18dvh auto auto 6px; position: fixed; position-anchor: none; }

@media (max-width: 1100px) {
  .toolbar { flex-direction: column-reverse; align-items: start; gap: 5px; }
  .hint { padding: 2px 8px; font-size: 0.8rem; }
}

@media (max-width: 860px) {
  .toolbar button[aria-pressed="false"] span { display: none; }
}

@media (max-width: 700px) {
  .first-screen > header { gap: 5px 10px; padding: 8px 10px; }
  h1, .date strong { font-size: 1.1rem; }
  .date { width: 10.5rem; margin-left: auto; justify-content: end; gap: 6px; }
  header .segmented, header .segmented button { flex: 1 1 100%; }
  .actions { flex-wrap: wrap; }
  .actions button { padding-inline: 7px; font-size: 0.9rem; }
  main { grid-template: "first" auto "section" 170px "panel" auto / minmax(0, 1fr); height: auto; }
  aside { border-left: 0; }

  /* The map shrinks to fit the window, but keeps room for three notices above its tools. */
  .first-screen { display: grid; grid-template: "bar" auto "map" minmax(0, 95vw) / minmax(0, 1fr); max-height: max(100dvh, 372px); }
}

@media (max-width: 380px) {
  .first-screen { max-height: max(100dvh, 442px); }
  .stage .zoomable-buttons { top: 10px; bottom: auto; }
}
