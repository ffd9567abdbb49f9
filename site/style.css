@import "stet/look";

@palette { color: #b5441d; gray: warm }

:root {
  --font-heading: "Iowan Old Style", "Palatino Linotype", Palatino, Georgia, "Liberation Serif", serif;
  --night: #12262d;
  --paper: #f8f2e3;
  --gold: #f2c063;
  --violet: #8a5cc7;
  --least-map-height: 168px; /* That's what it takes to draw Mercator's map 150 pixels high. */
  background: var(--night);
}

.atlas { display: grid; grid-template-columns: minmax(0, 1fr) 24rem; height: 100dvh; }

/* The stage */

.atlas > main {
  --background: var(--night);
  --foreground: #f4ecd8;
  --muted-foreground: #a9c0c2;
  --muted: #1c3740;
  --card: #1c3740;
  --secondary: #28484f;
  --popover: #28484f;
  --accent: #28484f;
  --border: #31525b;
  display: grid;
  grid-template: auto minmax(var(--least-map-height), 1fr) auto / minmax(0, 1fr);
  min-height: 0;
  padding: 0;
  overflow-y: auto;
  color: var(--foreground);
  background: radial-gradient(ellipse at center, #1c3942, var(--night) 75%);
}

.atlas > main > header, .atlas > main > footer {
  display: flex;
  flex-wrap: wrap;
  align-items: center;
  justify-content: space-between;
  gap: 0.5rem 1.5rem;
  padding: 0.8rem 1.5rem;
}

h1, h2, h3 { font-family: var(--font-heading); }
h1 { margin: 0; font-size: 1.7rem; font-weight: 500; letter-spacing: 0; }

.segmented { flex-wrap: wrap; background: var(--muted); }
.segmented [aria-pressed="true"] { color: var(--night); background: var(--gold); }

.caption { flex: 1 1 16rem; margin: 0; color: var(--muted-foreground); }
.caption b { color: var(--foreground); }

.center { margin: 0; color: var(--muted-foreground); font-variant-numeric: tabular-nums; }
.center span { display: inline-block; min-width: 7.5em; color: var(--foreground); }

/* The map */

.map { position: relative; overflow: hidden; }

.surface { position: absolute; inset: 0; cursor: grab; touch-action: none; user-select: none; outline-offset: -2px; }
.surface:active { cursor: grabbing; }

.surface > svg {
  position: absolute;
  inset: 0;
  width: 100%;
  height: 100%;
  pointer-events: none;
  stroke-linecap: round;
  stroke-linejoin: round;
}

.land-label { font: 600 11px var(--font-heading); fill: #3d3422; text-anchor: middle; letter-spacing: 0.14em; text-transform: uppercase; }
.land-label text { paint-order: stroke; stroke: #f6edd3; stroke-width: 3; stroke-opacity: 0.9; }
.land-label .note { font: 10.5px var(--font-sans); letter-spacing: 0; }

.ink-beeline { stroke-dasharray: 4 5; }

.sky { will-change: transform; }
.birds { fill: #2a1a12; stroke: #fffaf0; stroke-width: 1; paint-order: stroke; }

.crosshair { stroke: var(--night); opacity: 0.6; }

.pin, .flag { font: 700 10px var(--font-sans); text-anchor: middle; fill: var(--gold); }
.pin circle { fill: var(--night); stroke: var(--gold); }
.kept { fill: var(--violet); stroke: #fffaf0; stroke-width: 1.2; }
.flag { font-size: 12px; }
.flag path { fill: var(--night); stroke: var(--night); stroke-width: 1.5; }

/* The notebook */

.notebook {
  --background: var(--paper);
  --card: #fffcf3;
  --secondary: #eee3c8;
  --accent: #e6d8b6;
  --border: #ded2b6;
  display: flex;
  flex-direction: column;
  min-height: 0;
  color: var(--foreground);
  background: var(--paper);
}

.notebook > header { display: flex; align-items: center; justify-content: space-between; padding: 1rem 1.25rem 0.5rem; }
.notebook h2 { margin: 0; font-size: 1.6rem; font-weight: 500; }

.eyebrow { margin: 0; font-size: 0.72rem; letter-spacing: 0.1em; text-transform: uppercase; color: var(--muted-foreground); }

.leaves { padding: 0 1.25rem; overflow-y: auto; }
.leaf { display: grid; grid-template-columns: minmax(0, 1fr); align-content: start; gap: 0.9rem; padding: 0.9rem 0; }
.leaf p { margin: 0; }

.notebook > footer { margin-top: auto; padding: 0.8rem 1.25rem; border-top: 1px solid var(--border); }
.notebook > footer label { font-weight: 400; }

#card { outline: 0; }

#card > section {
  display: grid;
  grid-template-columns: minmax(0, 1fr);
  align-content: space-between;
  gap: 0.5rem;
  min-height: 12.5rem;
  margin-bottom: 0.5rem;
  padding: 0.9rem 1rem;
  border: 1px solid var(--border);
  border-radius: var(--radius);
  background: var(--card);
}

#card header { display: flex; align-items: start; justify-content: space-between; }
#card :is(p, h3) { margin: 0; }
#card hgroup { flex: 1; min-width: 0; overflow-wrap: anywhere; }
#card .rename { display: grid; grid-template-columns: minmax(0, 1fr) auto auto; align-items: start; gap: 0.4rem; min-height: 2.85rem; }
#card .reply { order: 1; width: 100%; }
.notebook h3 { font-size: 1.25rem; font-weight: 500; }
.count strong { font: 500 2.1rem/1 var(--font-heading); color: var(--primary-text); }

.sum, .unseen, .crossings { margin: 0; padding: 0; list-style: none; }
.sum { max-height: 11rem; overflow-y: auto; }
:is(.sum, .unseen, .crossings) li { display: flex; align-items: center; gap: 0.7rem; margin: 0; }
:is(.sum, .unseen, .crossings) li > :last-child { margin-left: auto; }
.crossings li { height: 2.35rem; border-top: 1px solid var(--border); }

.comparison .wrap { min-width: 0; }
.comparison .link { color: var(--primary-text); text-decoration: underline; height: auto; white-space: normal; overflow-wrap: anywhere; text-align: start; }
.leaf h4 { margin: 0 0 -0.5rem; }
.unseen li { min-height: 2rem; }

.rank { display: grid; place-items: center; width: 1.45rem; height: 1.45rem; border: 1px dashed var(--muted-foreground); border-radius: 50%; font-size: 0.75rem; }
.found .rank { border: 0; color: var(--gold); background: var(--night); font-weight: 700; }

.legend { display: grid; grid-template-columns: auto auto; grid-auto-flow: column; grid-template-rows: repeat(3, auto); gap: 0.2rem 1rem; margin: 0; padding: 0; list-style: none; font-size: 0.8rem; color: var(--muted-foreground); }
.legend li { display: flex; align-items: center; gap: 0.4rem; margin: 0; }
.legend :is(.summer, .winter) { width: 0.6rem; height: 0.6rem; border: 2px solid #7a2a10; border-radius: 50%; }
.legend .winter { background: #7a2a10; }
.legend .diamond { width: 0.6rem; height: 0.6rem; rotate: 45deg; background: var(--violet); }
.legend .route { width: 1.6rem; height: 4px; border-radius: 2px; background: #b5441d; }

.journey { display: grid; grid-template-columns: auto 1fr; gap: 0.15rem 0.5rem; font-size: 0.8rem; }
.journey > span:nth-child(2) { text-align: right; }
.journey .bar { grid-column: span 2; display: flex; height: 0.5rem; }
.journey .dry { background: #cdb67d; }
.journey .wet { background: #3f8594; }

.leaf tr { --row-background: var(--paper); }
.leaf :is(th, td) { height: auto; padding-block: 0.4rem; background: transparent; }

/* Notices go at the bottom left. A layout that has no room for them there sets --notice-margin,
   and they then go that far from the bottom right corner. */

.toasts {
  --bottom-right: auto var(--notice-margin) var(--notice-margin) auto;
  --toasts-inset: var(--bottom-right, auto auto 4rem 1.5rem);
}

.atlas:has(> main > .just-tapped) :is(.toasts, .toasts *) { pointer-events: none; }

/* The poster's dialog */

dialog.poster {
  --secondary: #eee3c8;
  display: flex;
  flex-wrap: wrap;
  justify-content: center;
  gap: 1.5rem;
  width: max-content;
  max-width: calc(100vw - 1.5rem);
  max-height: calc(100dvh - 1.5rem);
  background: var(--paper);
}

.poster > * { margin: 0; }
.poster .stack { width: 17rem; align-content: start; }
.poster .stack button { width: 100%; }

.preview {
  align-self: start;
  width: min(58dvh, 100vw - 5rem);
  box-shadow: 0 6px 24px #0005;
  text-anchor: middle;
  stroke-linecap: round;
  stroke-linejoin: round;
}

/* It grows to the upright sheet's size on its side, as far as that leaves room for the controls. */
.preview.landscape { width: min(clamp(58dvh, 100vw - 24rem, 82dvh), 100vw - 5rem); }

.preview text { stroke-width: 3; paint-order: stroke; }

/* The layouts. Each builds on the rules above, and a later one outranks an earlier.

   Layout     Window, in pixels                What it's like
   Wide       over 900 wide                    The notebook is beside the map, and its leaves scroll.
   Roomy      wide, and at least 720 high      The card stays in view, and the leaf scrolls below it.
   Narrow     up to 900 wide                   The controls shrink, and all the notebook scrolls.
   Upright    narrow, and no wider than high   The notebook is below the map.
   Short      under 360 high                   Notices go to the very corner.
   Tiny       under 640 wide and 540 high      The whole page scrolls, with the notebook below.

   Wide is the rules above. The page's code has to know when it's tiny, so layout.stet decides that.
   It also gives the map a smaller frame in any window that's under 1024 wide or 640 high. */

/* Roomy */
@media (min-width: 901px) and (min-height: 720px) {
  .leaves { display: flex; flex-direction: column; }
  .leaves > :not(.leaf) { flex: none; }
  .leaf { min-height: 5rem; margin-inline: -1.25rem; padding-inline: 1.25rem; grid-auto-rows: max-content; overflow-y: auto; outline-offset: -2px; }
}

/* Narrow */
@media (max-width: 900px) {
  .atlas { grid-template-columns: minmax(0, 1fr) 20rem; }
  .atlas > main > header, .atlas > main > footer { gap: 0.3rem 0.25rem; padding: 0.4rem 0.75rem; }
  h1 { font-size: 1.2rem; }
  .segmented { flex: 0 1 22.5rem; }
  .segmented button { flex: auto; padding-inline: 0.2rem; font-size: 0.8rem; }
  .caption { display: none; }
  .center { flex: 1; font-size: 0.85rem; }
  .notebook { display: block; overflow-y: auto; }
  .notebook > header { padding-top: 0.6rem; }
  .leaves [role="tablist"] { gap: 0.75rem; }
}

/* Upright */
@media (max-width: 900px) and (orientation: portrait) {
  .atlas { --notice-margin: 1rem; grid-template: auto minmax(0, 1fr) / minmax(0, 1fr); }
  .atlas > main { height: min(100vw + 4.5rem, 58dvh); min-height: min-content; }
  .leaves { overflow: visible; }
}

/* Short */
@media (max-height: 359px) {
  .atlas { --notice-margin: 0.5rem; }
}

/* Tiny, which a printout never is. The map can't be used to scroll, so it leaves room for that. */
@media screen {
  .atlas.tiny { --notice-margin: 0.5rem; display: block; height: auto; }
  .atlas.tiny > main { height: auto; }
  .atlas.tiny .map { height: clamp(var(--least-map-height), 100dvh - 7rem, 90vw); }
}
