@import "stet/look";

@palette { color: #f2c14e; gray: cool }

:root {
  --night: #131c33;
  --panel: #1d2947;
  --raised: #2b3a61;
  --edge: #41527f;
  --cream: #f6eedb;
  --mist: #b4c0dc;
  --gold: #f2c14e;
  --good: #8fdca4;
  --bad: #ff9d8c;
  --font-heading: "Iowan Old Style", "Palatino Linotype", Palatino, Georgia, "Liberation Serif", serif;
}

body {
  min-height: 100dvh;
  color: var(--cream);
  background: radial-gradient(120% 90% at 20% 0%, #223256, var(--night) 70%) var(--night);
}

/* The frame. The chart is as large as the window's height allows. */

.game {
  display: grid;
  grid-template:
    "masthead masthead" auto
    "bridge desk" auto
    / clamp(21rem, min(27vw, 48dvh), 28rem) minmax(0, max(44rem, (100dvh - 12.4rem) * 1.464));
  gap: 0.6rem 1.1rem;
  justify-content: center;
  padding: 0.6rem 1.1rem;
}

.masthead { grid-area: masthead; display: flex; flex-wrap: wrap; align-items: center; gap: 0.4rem 0.6rem; }
.masthead h1 { margin: 0 auto 0 0; font-size: 1.75rem; font-style: italic; font-weight: 500; letter-spacing: 0; }
.masthead > p { margin: 0 0.5rem 0 0; color: var(--mist); font-size: 0.9rem; }
.masthead > p span { white-space: nowrap; }
.masthead > button { background: var(--raised); }
.bridge { grid-area: bridge; display: flex; flex-direction: column; gap: 0.6rem; min-height: min(100dvh - 3.9rem, 43rem); }
.desk { grid-area: desk; display: flex; flex-direction: column; gap: 0.3rem; }

button.primary { color: var(--night); background: var(--gold); font-weight: 600; }
button.primary:disabled { color: var(--mist); background: var(--raised); opacity: 0.6; }

dialog { border-color: var(--edge); color: var(--cream); background: var(--panel); }
dialog h2 { font: 500 1.5rem var(--font-heading); letter-spacing: 0; }

dialog input:not([type]) { background: var(--night); }
dialog button:not(.primary) { background: var(--raised); }
dialog.help { width: 42rem; }
.help h2 { outline: none; }
.help :is(p, ol, ul) { margin: 0.7rem 0; color: inherit; line-height: 1.45; }
.help li + li { margin-top: 0.4rem; }
.help .shortcuts { display: block; columns: 14rem; column-gap: 2rem; }
.help .shortcuts > * { break-inside: avoid; }
.help kbd { color: var(--cream); }
.help strong { color: var(--gold); }

/* A tip lies over the next button of a compass, which must still take a click. */
.tip { pointer-events: none; }

/* The bridge. */

.lookout { position: relative; flex: 1; min-height: 8rem; max-height: 32rem; overflow: hidden; border-radius: 0.75rem; }
.lookout canvas { position: absolute; width: 100%; height: 100%; }
.lookout time { position: absolute; inset: 0.5rem auto auto 0.5rem; padding: 0.1rem 0.55rem; border-radius: 1rem; background: rgb(19 28 51 / 0.6); font-size: 0.85rem; font-variant-numeric: tabular-nums; }

.report { min-height: 4.85rem; margin: 0; font-size: 0.875rem; line-height: 1.3; color: var(--mist); }
.report strong { display: block; color: var(--cream); font: 500 1.08rem/1.3 var(--font-heading); }

.station { display: grid; grid-template-columns: min(42%, 11rem) 1fr; gap: 0.35rem 0.9rem; padding: 0.7rem; border-radius: 0.75rem; background: var(--panel); }
.station h2 { margin: 0; font: 500 1.15rem/1.2 var(--font-heading); letter-spacing: 0; }
.station-side { display: flex; flex-direction: column; justify-content: space-between; gap: 0.35rem; min-width: 0; }
.station > button { color: var(--cream); background: var(--raised); }
.station > button:hover:enabled { background: var(--edge); }

.compass { display: grid; grid-template-columns: repeat(3, 1fr); gap: 3px; aspect-ratio: 1; }
.compass button { min-width: 0; height: auto; min-height: 0; padding: 0; border: 0; color: var(--cream); background: var(--raised); }
.compass button:hover:enabled { background: var(--edge); }
.helm { grid-auto-rows: 1fr; }
.helm button { position: relative; flex-direction: column; gap: 0; font-size: 0.75rem; line-height: 1; }
.helm button.waiting { color: var(--good); box-shadow: inset 0 0 0 2px; }
.helm .wanted { position: absolute; inset: -2px -2px auto auto; width: 1rem; height: 1rem; padding: 1px; border-radius: 0.3rem; color: var(--night); background: var(--good); }
.compass.rose-gale { grid-template-columns: repeat(5, 1fr); gap: 2px; }
.compass.rose button { border-radius: 50%; }
.compass button.fits { color: var(--gold); box-shadow: inset 0 0 0 1px rgb(242 193 78 / 0.55); }
.compass button.ruled-out { color: #7483a8; background: var(--night); }
.compass button[aria-pressed="true"]:is(:enabled, :hover) { color: var(--night); background: var(--cream); }
.arrow { width: 1.35rem; height: 1.35rem; fill: none; stroke: currentColor; stroke-width: 1.7; stroke-linecap: round; stroke-linejoin: round; }

/* A high-contrast theme drops the rose's colors and shadows. There a wind that fits is ringed, and the named one is filled. */
@media (forced-colors: active) {
  .rose button.fits { position: relative; }
  .rose button.fits::after { content: ""; position: absolute; inset: 0; border: 2px solid ButtonText; border-radius: 50%; }
  .compass button[aria-pressed="true"]:is(:enabled, :hover) { color: HighlightText; background: Highlight; box-shadow: none; forced-color-adjust: none; }
}

.stores { display: grid; gap: 0.1rem; margin: 0; line-height: 1.2; }
.stores div { display: flex; align-items: baseline; justify-content: space-between; }
.stores dt { color: var(--mist); font-size: 0.875rem; font-weight: 400; }
.stores dd { margin: 0; font-size: 1.05rem; font-weight: 600; font-variant-numeric: tabular-nums; }

.stores dd.blank { color: var(--mist); font: italic 1rem var(--font-heading); }

/* The postcard that ends a voyage, with an airmail border. */

.postcard {
  display: grid;
  gap: 0.55rem;
  padding: 0.9rem 1rem;
  border: 0.45rem solid transparent;
  border-radius: 0.5rem;
  outline: none;
  color: #2b2a33;
  background:
    linear-gradient(var(--cream), var(--cream)) padding-box,
    repeating-linear-gradient(-45deg, #b5372e 0 0.8rem, var(--cream) 0 1.3rem, #2d4a8f 0 2.1rem, var(--cream) 0 2.6rem) border-box;
  font-size: 0.92rem;
}
.postcard.lost { border-color: #9aa3b8; }
.postcard h2 { font: italic 600 1.45rem/1.15 var(--font-heading); letter-spacing: 0; }
.postcard p { margin: 0; }
.postcard .parcels { flex-direction: column; font-size: 0.85rem; line-height: 1.3; }
.postcard .arrived { color: #17663a; }
.postcard .astray { color: #a12a25; }
.postcard footer { display: grid; grid-template-columns: 1fr 1fr; gap: 0.5rem; }
.postcard button:not(.primary) { border: 1px solid #8d8471; color: inherit; background: none; }

.seals { display: flex; justify-content: space-around; margin: 0.3rem 0; padding: 0; list-style: none; }
.seals li { display: grid; place-content: center; justify-items: center; gap: 0.2rem; width: min(24%, 5.4rem); aspect-ratio: 1; margin: 0; border: 1px dashed; border-radius: 50%; color: #756e5f; font-size: 0.66rem; line-height: 1.1; white-space: nowrap; }
.seals svg { width: 1.25rem; height: 1.25rem; }
.seals .earned { border: 4px double; color: #a12a25; font-weight: 700; rotate: -9deg; }
.seals .earned:nth-child(2) { color: #24418a; rotate: 6deg; animation-delay: 0.6s; }
.seals .earned:nth-child(3) { color: #17663a; rotate: -4deg; animation-delay: 0.9s; }
.seals .earned:nth-child(4) { color: #783a00; rotate: 8deg; animation-delay: 1.2s; }

@media (prefers-reduced-motion: no-preference) {
  .earned { animation: stamp 0.3s 0.3s ease-in backwards; }
}

@keyframes stamp { from { scale: 1.9; opacity: 0; } }

/* The chart. Its zoom buttons sit below it, where they hide no country. */

.chart-table { position: relative; }
.chart-table .zoomable { position: static; }
.chart-table .zoomable-frame { border-radius: 0.5rem; box-shadow: 0 0.4rem 1.6rem rgb(0 0 0 / 0.4); }
.chart-table .zoomable-buttons { inset: auto 0 0 auto; }
.chart-table .zoomable-buttons button { color: var(--cream); background: var(--raised); }
.sheet { position: relative; width: 100%; }
.sheet canvas { position: absolute; inset: 0; width: 100%; height: 100%; }

/* This one of the stacked canvases gives the others their size. */
.sheet #lanterns { position: relative; display: block; height: auto; }

/* The chart doesn't glide, since that would put it out of line with its border. */
.chart-table :has(> .sheet) { transition: none; }

/* A drag that begins on a zoomed chart's border still pans it. */
.chart-border { position: absolute; inset: 0 0 auto; width: 100%; border-radius: 0.5rem; pointer-events: none; user-select: none; }
.chart-border rect { fill: none; stroke: #2b2a33; stroke-width: 3; }
.chart-border text { fill: #2b2a33; font-family: var(--font-heading); text-anchor: middle; dominant-baseline: central; }
.border-label { position: absolute; inset: 0 auto auto 50%; translate: -50%; margin: 0; padding: 0.1rem 0.6rem; border-radius: 0 0 0.4rem 0.4rem; background: var(--night); font: bold 0.95rem var(--font-heading); white-space: nowrap; pointer-events: none; }

#tracing { cursor: crosshair; }

.chart-tools { display: flex; flex-wrap: wrap; align-items: center; gap: 0.4rem 1.1rem; min-height: 2.6rem; padding: 0.5rem 7.5rem 0 0; font-size: 0.875rem; }
.legend { display: flex; align-items: center; margin-inline-end: auto; color: var(--mist); }
.legend > :first-child { margin-inline-end: 0.4rem; }
.legend > :last-child { margin-inline-start: 0.4rem; }

/* A high-contrast theme leaves the map its tints, so their key keeps them too. */
.height { display: grid; place-items: center; width: 1.35rem; height: 1.35rem; font-weight: 600; forced-color-adjust: none; }

/* The logbook. */

.logbook { display: flex; flex-direction: column; gap: 0.15rem; }
.log { display: flex; align-items: center; gap: 2px; margin: -4px; padding: 4px; overflow-x: auto; scrollbar-width: thin; list-style: none; }
.log li { flex: 0 1 4.5rem; min-width: 4.2rem; margin: 0; }
.log .unspent { flex-shrink: 20; min-width: 1.6rem; margin-inline-start: 2px; }
.log .move { display: grid; flex: 0 1 0.85rem; min-width: 0.6rem; color: var(--mist); }
.log .arrow { width: 100%; }
.sounding, .unspent { height: 3rem; border-radius: 0.5rem; }
.unspent { display: grid; place-items: center; border: 1px dashed var(--edge); color: var(--mist); font: italic 1rem var(--font-heading); }
.sounding { display: grid; grid-template-columns: auto 1fr; align-content: center; align-items: center; gap: 0 0.3rem; width: 100%; padding: 0 0 0 0.3rem; background: var(--panel); font-size: 0.72rem; line-height: 1.3; text-align: start; }
.sounding .height { grid-row: span 2; width: 1.4rem; height: 2.3rem; border-radius: 0.3rem; font-size: 1.15rem; }
.sounding time { color: var(--mist); }
.sounding:hover:enabled { background: var(--raised); }
.sounding:disabled { opacity: 1; }
.sounding[aria-pressed="true"] { background: var(--raised); box-shadow: 0 0 0 2px var(--cream); }
.log-note, .log-parcels { margin: 0; color: var(--mist); font-size: 0.875rem; line-height: 1.3; }
.log-parcels, .parcels { display: flex; flex-wrap: wrap; gap: 0.1rem 1rem; }
.parcels { margin: 0; padding: 0; list-style: none; font-variant-numeric: tabular-nums; }
.parcels li { display: flex; gap: 0.3rem; margin: 0; }
.parcels svg { flex: none; width: 1.1rem; height: 1.1rem; }
.logbook .parcels { color: var(--cream); }
.logbook .arrived { color: var(--good); }
.logbook .astray { color: var(--bad); }
.check { font-weight: 600; white-space: nowrap; }
.agrees { color: var(--good); }
.differs { color: var(--bad); }

/* In one column, the chart comes between the helm and the fix, since both are used with it. */

@media (max-width: 60rem) {
  .game { display: flex; flex-direction: column; justify-content: start; max-width: 40rem; margin-inline: auto; padding-inline: 0.6rem; }
  .masthead h1 { width: 100%; font-size: 1.45rem; }
  .masthead > p { flex: 1; margin: 0; }
  .bridge, .desk { display: contents; }

  /* On a phone that's held sideways, all of the sky still fits under the masthead. */
  .lookout { flex: none; width: 100%; min-height: 0; max-height: max(8rem, 100svh - 6.6rem); aspect-ratio: 1120 / 720; }
  .fix { order: 1; }
  .chart-tools { padding-inline-end: 0; }
  .legend { width: 100%; justify-content: center; }
  .chart-tools label { align-items: center; min-height: 2.2rem; }
  .log { flex-wrap: wrap; row-gap: 4px; }
}

@media (max-width: 32rem) {
  .masthead > button span { position: absolute; width: 1px; height: 1px; overflow: hidden; clip-path: inset(50%); }
}
