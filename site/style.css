@import "stet/look";

@palette { color: #e0b458; gray: warm }

:root {
  --font-sans: "Iowan Old Style", Palatino, "Palatino Linotype", Georgia, "Liberation Serif", serif;
  --font-heading: var(--font-sans);
  --font-size: 16px;
  --walnut: #33211a;
  --shadow: #1a100c;
  --brass: #d9b05c;
  --dull-brass: #8a6a34;
  --linen: #f4e8cc;
  --faded-linen: #cdb994;
  --ghost: #c4e4ee;
}

/* The cabinet */

body { margin: 0; background: var(--walnut); }

.theater {
  display: grid;
  grid-template:
    "header   header" auto
    "scroll   scroll" minmax(11rem, 1fr)
    "overview crank"  1.5rem
    "loom     crank"  auto
    / minmax(0, 1fr) 8.5rem;
  gap: 0.7rem 1rem;
  box-sizing: border-box;
  height: 100dvh;
  padding: 0.5rem 1.2rem 0.9rem;
  color: var(--linen);
  background:
    repeating-linear-gradient(179.4deg, #0000 0 5px, #0001 6px 7px, #0000 8px 17px, #ffffff05 19px 22px),
    radial-gradient(ellipse at 50% 35%, #573826, var(--walnut) 85%);
  user-select: none;
}

.theater > header { grid-area: header; anchor-name: --header; display: flex; flex-wrap: wrap; align-items: center; gap: 0.3rem 0.8rem; }
h1 { margin: 0; font-size: clamp(1.1rem, 2.2vw, 1.8rem); font-style: italic; font-weight: 400; color: var(--brass); }
.date { display: grid; margin: 0 auto; min-width: 13rem; text-align: center; line-height: 1.15; }
.date strong { font-size: 1.15rem; }
.date small { color: var(--faded-linen); }

canvas { position: absolute; inset: 0; width: 100%; height: 100%; border-radius: inherit; }

/* The painting, and the ribbon that maps it */

.scroll, .overview { position: relative; border-radius: 4px; background: var(--shadow); }
.scroll { grid-area: scroll; box-shadow: 0 0 0 3px var(--shadow), 0 0 0 4px var(--dull-brass); }
.painting { cursor: crosshair; touch-action: none; }
.notice { position: absolute; inset: 45% 0 auto; text-align: center; }

.overview { grid-area: overview; box-shadow: 0 0 0 2px var(--shadow); }
.overview input { position: absolute; inset: 0; width: 100%; height: 100%; margin: 0; opacity: 0; cursor: ew-resize; }
.overview:has(:focus-visible) { outline: 2px solid var(--brass); outline-offset: 2px; }

/* The crank */

.crank { grid-area: crank; align-self: center; width: 100%; fill: none; cursor: grab; touch-action: none; }
.crank:active { cursor: grabbing; }
.well { fill: var(--shadow); stroke: var(--dull-brass); stroke-width: 0.8; }
.teeth { stroke: var(--dull-brass); stroke-width: 5; stroke-dasharray: 3.77; }
.rim, .spoke { stroke: #b08c44; stroke-width: 4; }
.arm { stroke: var(--brass); stroke-width: 8; stroke-linecap: round; }
.hub { fill: var(--dull-brass); stroke: var(--brass); stroke-width: 3; }
.knob { fill: var(--linen); stroke: var(--dull-brass); stroke-width: 1.5; }

/* Buttons */

.toolbar, .paints, .comparing { display: flex; gap: 0.35rem; }
.paints { margin-right: 0.5rem; }
.comparing { margin-left: 0.5rem; }
.toolbar button { border: 1px solid var(--dull-brass); border-radius: 2rem; color: var(--linen); background: #0003; }
.toolbar button:hover { border-color: var(--brass); }
.toolbar [aria-pressed="true"] { color: var(--shadow); background: var(--paint, var(--linen)); }
.paint-sunshine { --paint: #f7cd55; }
.paint-snow { --paint: #d3e5fb; }
.paint-wipe { --paint: #ffb8c8; }

/* The loom */

.dye-madder { --dye: #c23b30; }
.dye-indigo { --dye: #2f4fa8; }
.dye-saffron { --dye: #f7b518; }

.loom { --bands: 8.5rem; grid-area: loom; display: grid; grid-template-columns: 17rem minmax(0, 1fr); border-radius: 4px; background: var(--shadow); box-shadow: 0 0 0 2px var(--shadow); }
.months { position: relative; height: 0.85rem; overflow: hidden; font-size: 0.72rem; line-height: 0.8rem; white-space: nowrap; color: var(--faded-linen); }
.months span { position: absolute; bottom: 1px; padding-left: 2px; border-left: 1px solid var(--dull-brass); }
.months b { color: var(--brass); }

/* The three bands are 36 squares high, and the margin above them is 4 more. */
.strip canvas { position: static; display: block; height: calc(var(--bands) * 40 / 36); }
.herds { align-self: end; height: var(--bands); display: grid; grid-template-rows: repeat(3, minmax(0, 1fr)); }
.herd {
  display: grid;
  grid-template-columns: minmax(0, 1fr) auto;
  gap: 0 0.4rem;
  align-content: center;
  min-height: 0;
  padding: 0 0.55rem;
  border: 0;
  border-left: 6px solid var(--dye);
  border-radius: 0;
  font-size: 0.9rem;
  line-height: 1.08;
  text-align: left;
  white-space: nowrap;
  color: var(--linen);
}
.herd > :nth-child(odd) { overflow-x: clip; text-overflow: ellipsis; }
.herd > :nth-child(even) { text-align: right; }
.herd small, .herd em { font-size: 0.8rem; color: var(--faded-linen); }
.herd > .left-alone { grid-area: 3 / 1 / auto / -1; font-size: 0.8rem; text-align: left; color: var(--ghost); }
.herd + .herd { box-shadow: inset 0 1px #ffffff1c; }
.herd:hover { background: #ffffff12; }
.herd[aria-pressed="true"] { background: color-mix(in srgb, var(--dye) 28%, transparent); }

/* The card for one elk */

.elk-card {
  position: absolute;
  right: 1.8rem;
  bottom: 0.6rem;
  display: grid;
  width: 17.5rem;
  padding: 0.4rem 0.7rem;
  border-left: 6px solid var(--dye);
  border-radius: 3px;
  font-size: 0.9rem;
  line-height: 1.25;
  color: var(--walnut);
  background: var(--linen);
  box-shadow: 0 2px 8px #0006;
  pointer-events: none;
}
.elk-card small, .gauge { font-size: 0.8rem; color: inherit; }
.gauge { display: grid; grid-template-columns: 6rem 1fr; align-items: center; }
.gauge div { height: 0.45rem; border-radius: 1rem; background: #0002; }
.gauge div div { background: var(--dye); }

/* The narrator's captions, which hang in the sky and let the brush through */

.toasts { --top: 3.9rem; --toasts-inset: var(--top) 0 auto; width: min(34rem, 92vw); margin: 0 auto; pointer-events: none; }
.toast { padding: 0.1rem 0.3rem 0.1rem 0.7rem; border: 0; border-radius: 3px; font-size: 0.95rem; font-style: italic; color: var(--walnut); background: var(--linen); pointer-events: none; }
.toast button { color: inherit; pointer-events: auto; }
.toast :is(button:empty, kbd) { display: none; }

/* They keep below the header, however many rows it takes. Going by its height, and not its place,
   leaves them in sight when a low window is scrolled. */

@supports (top: anchor-size(--header height)) {
  .toasts { --toasts-inset: max(var(--top), anchor-size(--header height) + 0.7rem) 0 auto; }
}

/* The guide and the almanac */

.guide, .almanac { width: min(44rem, 94vw); max-width: none; border: 1px solid var(--dull-brass); color: var(--linen); background: var(--walnut); }
.guide h2, .almanac h2 { font-size: 1.5rem; font-style: italic; font-weight: 400; color: var(--brass); outline: 0; }
.guide h3 { margin: 1rem 0 0; font-size: 1.15rem; font-style: italic; font-weight: 400; color: var(--brass); }
.guide p, .guide dl { margin: 0.6rem 0; color: inherit; }
.guide dl { display: block; columns: 14rem; font-size: 0.9rem; }
.legend { display: flex; gap: 1.2rem; margin: 0; padding: 0; list-style: none; }
.legend li { padding-left: 0.4rem; border-left: 1.5rem solid; }
.legend .early { border-color: #cfe0f2; }
.legend .in-step { border-color: #86b548; }
.legend .late { border-color: #80603c; }

.almanac p, .almanac section { margin: 1rem 0; color: inherit; }
.almanac header { display: flex; flex-wrap: wrap; justify-content: space-between; align-items: baseline; gap: 0 1rem; }
.almanac h3 { margin: 0; font-size: 1.1rem; }
.almanac em, .almanac th { color: var(--faded-linen); }
.almanac :is(table, tr, th, td, div) { background: none; }
.almanac table { table-layout: fixed; }
.almanac th:first-child { width: 11rem; }
.almanac [class*="dye-"] { padding-left: 0.5rem; border-left: 6px solid var(--dye); }
.almanac tr:has(.alone) { font-style: italic; color: var(--ghost); }

/* Buttons shed their words or their icons, so that the toolbar needn't take a row from the painting. */

@media (max-width: 84rem) {
  .paints button, .comparing button { padding-inline: 0.6rem; }
}

@media (max-width: 78rem) {
  .comparing button { aspect-ratio: 1; padding-inline: 0; }
  .comparing span { display: none; }
}

@media (44.01rem <= width <= 69rem) {
  h1 { flex: 1 1 6.5rem; line-height: 1; }
  .toolbar, .paints, .comparing { gap: 0.2rem; margin: 0; }
  .paints button { padding-inline: 0.5rem; }
  .paints svg { display: none; }
}

@media (44.01rem <= width <= 54rem) {
  .theater > header { column-gap: 0.4rem; }
  .date { min-width: 11rem; }
  .date strong { font-size: 1rem; }
  .paints button { padding-inline: 0.4rem; font-size: 0.9rem; }
}

/* On a phone, the strip gets the whole width, below the herds' labels and the crank. */

@media (max-width: 44rem) {
  .theater {
    grid-template:
      "header   header"   auto
      "scroll   scroll"   minmax(11rem, 1fr)
      "overview overview" 1.5rem
      "herds    crank"    auto
      "strip    strip"    auto
      / minmax(0, 1fr) 5.8rem;
    gap: 0.6rem 0.5rem;
    padding: 0.4rem 0.6rem 0.6rem;
  }
  .theater > header, .toolbar { flex-wrap: wrap; justify-content: center; }
  h1 { width: 100%; }
  .date { width: 100%; padding-right: 5.8rem; text-align: left; }
  .date strong { font-size: 0.95rem; }
  .comparing { position: absolute; top: 1rem; right: 0.6rem; }
  .loom { display: contents; }
  .herds { grid-area: herds; background: var(--shadow); }
  .strip { --bands: 4.5rem; grid-area: strip; background: var(--shadow); }
  .toasts { --top: 8.4rem; }

  /* A herd's name goes above its figures, so that the two valleys still line up in columns. */
  .almanac { padding-inline: 0.6rem; }
  .almanac :is(table, thead, tbody) { display: block; }
  .almanac tr { display: grid; grid-template-columns: 13% 14% 12% 17% 17% 11% 16%; border-bottom: 1px solid #fff2; }
  .almanac :is(th, td) { height: auto; padding: 0.1rem 0; border: 0; font-size: 0.9rem; }
  .almanac th { font-size: 0.72rem; }
  .almanac tr > :first-child { grid-column: 1 / -1; }
  .almanac th:first-child { height: 0; padding: 0; overflow: hidden; }
}

@media (max-width: 31rem) {
  .toolbar, .paints, .comparing { gap: 0.2rem; margin: 0; }
  .paints button { padding-inline: 0.5rem; font-size: 0.9rem; }
  .paints svg { display: none; }
}

/* Where it's tightest, "Late snow" takes two lines so that the toolbar needn't, and the narrator's
   lines take turns at the top of the painting. captions.stet has the same width. */

@media (max-width: 25.5rem) {
  .theater { grid-template-columns: minmax(0, 1fr) 4rem; }
  .toolbar { flex-wrap: nowrap; }
  .toolbar > .icon { flex: none; }
  .paints button { flex: 0 1 auto; padding: 0 0.3rem; font-size: 0.85rem; line-height: 1; white-space: normal; }
  .paint-snow, .paint-wipe { min-width: 2.75rem; }
  .toasts { --top: 7.4rem; }
  .toast { font-size: 0.85rem; line-height: 1.15; }
}

/* Where the strip's squares are small, March is too short to have its year beside it. */

@media (max-width: 44rem), (max-height: 30rem) {
  .months { height: 1.45rem; font-size: 0.68rem; line-height: 0.68rem; }
  .months b { display: block; }
}

/* On a phone that's held sideways, the painting needs all the height that it can get. */

@media (max-height: 30rem) and (min-width: 44.01rem) {
  .theater { grid-template-rows: auto minmax(8rem, 1fr) 0.9rem auto; grid-template-columns: minmax(0, 1fr) 5.2rem; gap: 0.45rem; padding: 0.2rem 0.8rem 0.4rem; }
  h1 { font-size: 1rem; }
  .loom { --bands: 3.9rem; grid-template-columns: 24rem minmax(0, 1fr); }
  .herd { grid-template-columns: minmax(0, 1fr) auto auto; align-items: baseline; }
  .herd small { display: none; }
  .herd > .left-alone { grid-area: 1 / 3; }
}
