@import "stet/look";

@palette { color: #0b7f8c; gray: cool }

:root {
  --font-size: 14px;
  --starting: light-dark(#0b8794, #3cc6d4);
  --stopping: light-dark(#d0601a, #f79a55);
  --opening: light-dark(#3f6fe0, #86a8ff);
  --dwell: light-dark(#b58a00, #f0cf5a);
  --closing: light-dark(#a8328f, #e584d2);
  --canceled: light-dark(#6a3fd0, #b79cff);
  --limit: light-dark(#c0394b, #f0788a);
  --grid: color-mix(in srgb, var(--border) 65%, transparent);
}

html { background: var(--sidebar) }

/* The frame */

.app {
  display: grid;
  gap: 8px;
  max-width: 1680px;
  margin-inline: auto;
  padding: 8px 16px 16px;
  font-variant-numeric: tabular-nums;
}

.top { display: flex; flex-wrap: wrap; gap: 8px 16px; align-items: center; justify-content: space-between }
.top hgroup { display: flex; flex-wrap: wrap; gap: 0 14px; align-items: baseline }
.top h1 { margin: 0; font-size: 1.3rem; letter-spacing: -0.02em }
.top p { margin: 0; color: var(--muted-foreground) }
.toolbar { display: flex; flex-wrap: wrap; gap: 2px }

main { display: grid; grid-template-columns: 276px minmax(0, 1fr); gap: 12px; min-width: 0 }
main > * { grid-column: 2 }

.panel {
  min-width: 0;
  padding: 12px 16px;
  border: 1px solid var(--border);
  border-radius: 12px;
  background: var(--card);
}

.panel header { display: flex; flex-wrap: wrap; gap: 4px 10px; align-items: baseline }
.panel h2 { margin: 0; font-size: 1rem }
.panel p { margin: 0 }
.panel :is(tr, th, td) { background: var(--card) }

/* What the charts share */

.plot { position: relative; user-select: none }
.plot > svg { position: absolute; inset: 0; width: 100%; height: 100%; overflow: visible }
.plot path { fill: none; vector-effect: non-scaling-stroke; stroke-linejoin: round }
.plot text { font-size: 11px; fill: var(--muted-foreground) }
.plot .grid { stroke: var(--grid) }
.plot .zero { stroke: var(--input) }
.plot .limit { stroke: var(--limit); stroke-dasharray: 4 4; opacity: 0.7 }
.plot .time { text-anchor: middle }
.plot .value { text-anchor: end; dominant-baseline: central }

/* The curves */

.shaper { display: grid; grid-template-columns: 1fr 1fr 196px; gap: 16px 24px }
.curve { display: grid; grid-template-rows: auto 1fr auto; min-width: 0 }
.curve.starting { --tone: var(--starting) }
.curve.stopping { --tone: var(--stopping) }
.curve h2 { color: var(--tone) }
.curve .plot { min-height: clamp(128px, 19vh, 240px); margin: 12px 8px 24px 28px }
.curve .drawn { fill: color-mix(in srgb, var(--tone) 16%, transparent); stroke: var(--tone); stroke-width: 2.5 }
.curve .trimmed { fill: color-mix(in srgb, var(--tone) 26%, transparent); stroke: var(--tone); stroke-dasharray: 3 3 }
.curve .trimmed-name { fill: var(--foreground); text-anchor: middle }
.curve .out-of-bounds { fill: color-mix(in srgb, var(--limit) 8%, transparent) }
.curve .limit-name { fill: var(--limit); text-anchor: end; dominant-baseline: central }
/* A shape's own touch-action is ignored, so the svg has it. Only its edges can be touched, which
   leaves a finger free to scroll from the rest. */
.curve .plot > svg { touch-action: none; pointer-events: none }
.curve .edge { stroke: transparent; stroke-width: 16; stroke-linecap: round; cursor: ew-resize; pointer-events: stroke }
.curve .edge:hover { stroke: color-mix(in srgb, var(--tone) 20%, transparent) }
.curve .plateau { cursor: ns-resize }

.handle {
  position: absolute;
  width: 16px;
  height: 16px;
  border: 2.5px solid var(--tone);
  border-radius: 8px;
  background: var(--card);
  box-shadow: 0 1px 3px #0004;
  translate: -50% -50%;
  cursor: ew-resize;
  touch-action: none;
  transition: scale 0.1s;
}

/* This gives a finger more to hit. */
.handle::after { content: ""; position: absolute; inset: -9px }
.handle.plateau { width: 38px; height: 12px }
.handle:hover, .handle.held { background: var(--tone); scale: 1.15 }

.parts { display: grid; grid-template-columns: repeat(3, minmax(0, 1fr)); gap: 8px }
.parts label { gap: 2px; font-size: 12px; color: var(--muted-foreground) }
.parts label > :first-child::first-letter { text-transform: uppercase }
.parts input { min-width: 0 }

/* The limits and the door times */

.settings { display: grid; grid-template-rows: 1fr auto; gap: 6px }
.door-times input { width: 100% }
.limits { display: grid; gap: 2px; align-content: space-between }
.limits h2 { color: var(--limit) }
.limit-field { display: grid }
.limit-field label { display: flex; gap: 8px; align-items: center; justify-content: space-between; font-size: 13px }
.limit-field .input { flex: none; width: 104px }
.limit-field input { min-width: 0; width: 100% }

/* The trip */

.panel .controls { align-items: center; gap: 8px 12px }
.controls label { display: flex; gap: 6px; align-items: center; font-weight: normal }
.controls select { width: auto; min-width: 60px }
.controls .run { width: 96px }
.summary { display: flex; flex-wrap: wrap; gap: 4px 20px; margin: 0 0 0 auto }
.summary dt { font-size: 11px; line-height: 1.2; color: var(--muted-foreground) }
.summary dd { margin: 0; font-weight: 600; white-space: nowrap }

.chart { display: grid; gap: 14px; margin-top: 10px }
.key { display: flex; flex-wrap: wrap; gap: 2px 14px; font-size: 11px; color: var(--muted-foreground) }
/* It reaches over the readings, since a second line would push the clock off a laptop's screen. */
.chart .key { margin: 0 0 -4px auto }
.key span::before { content: ""; display: inline-block; width: 14px; height: 3px; margin-right: 5px; border-radius: 4px; background: var(--tone); vertical-align: middle }
.key :is(.opening, .dwell, .closing)::before { height: 10px; border-bottom: 2px solid var(--tone); border-radius: 0; background: color-mix(in srgb, var(--tone) 22%, transparent) }
.key .last::before { width: 7px; height: 7px; background: var(--success-mark) }
.key :is(.called, .canceled)::before { width: 0; height: 12px; border-left: 2px solid var(--tone); border-radius: 0 }
.key .canceled::before { border-left-style: dotted; background: none }
.lane { display: grid; grid-template-columns: 134px minmax(0, 1fr); padding-right: 8px }
.lane .plot { height: clamp(44px, 5.5vh, 80px); cursor: col-resize; touch-action: pan-y }
.lane.height .plot { height: clamp(124px, 18vh, 260px) }
.lane.clock { margin-top: 2px; align-items: center }
.lane.clock input { width: calc(100% + 16px); max-width: none; margin: 0 -8px }
.reading { display: grid; align-content: center; line-height: 1.25 }
.reading span { font-size: 11px; color: var(--muted-foreground) }
.reading b { font-size: 15px; font-weight: 600; white-space: nowrap }
.reading small { font-size: 11px; font-weight: normal }

.chart .starting { --tone: var(--starting) }
.chart .cruising { --tone: var(--muted-foreground) }
.chart .stopping { --tone: var(--stopping) }
.chart .opening { --tone: var(--opening) }
.chart .dwell { --tone: var(--dwell) }
.chart .closing { --tone: var(--closing) }
.chart .band { fill: var(--tone); opacity: 0.16 }
.chart .trace { stroke: var(--tone); stroke-width: 2.25 }
.chart .area { fill: var(--tone); opacity: 0.13 }
.chart .branch { stroke: var(--success-mark); stroke-width: 1.25; stroke-dasharray: 3 3 }
.chart .abandoned { stroke: var(--input); stroke-width: 1.25; stroke-dasharray: 6 4 }
.chart .last-moment circle { fill: var(--success-mark); stroke: var(--card); stroke-width: 1.5 }
.chart .last-moment text { fill: var(--success); font-weight: 600; text-anchor: middle }
.chart .gone { filter: grayscale(1); opacity: 0.55 }
.chart :is(.call, .called) { --tone: var(--success) }
.chart :is(.cancellation, .canceled) { --tone: var(--canceled) }
.chart .refused { --tone: var(--destructive) }
.chart :is(.call, .cancellation) line { stroke: var(--tone); stroke-width: 2 }
.chart .cancellation line { stroke-dasharray: 2 2 }
.chart :is(.call, .cancellation) text { fill: var(--tone); font-weight: 600; text-anchor: end; paint-order: stroke; stroke: var(--card); stroke-width: 3 }
.chart :is(.call, .cancellation) .early { text-anchor: start }
.chart .stretched { overflow: visible }
.playhead { stroke: var(--foreground); fill: var(--card) }
circle.playhead { stroke-width: 2 }

/* The building */

.shaft {
  position: sticky;
  top: 12px;
  grid-area: 1 / 1 / span 4;
  display: flex;
  flex-direction: column;
  gap: 8px;
  height: calc(100dvh - 62px);
  padding-inline: 12px;
}

.shaft.with-stops { grid-row-end: span 5 }
.hoistway { flex: 1; min-height: 0; overflow-y: auto }
.section { display: grid; grid-template-columns: 88px 22px minmax(0, 1fr); height: 100% }
.tower { position: relative; border-radius: 6px 6px 0 0; background: var(--secondary) }
.tower div { position: absolute }
.slab { inset-inline: 0; height: 2px; background: var(--input) }
.well { inset: 0 18px; border-inline: 1px solid var(--input); background: color-mix(in srgb, var(--card) 85%, transparent) }
.rope { top: 0; left: 20px; width: 1px; background: var(--muted-foreground) }
.rope.behind { left: 44px }
.pulley { top: 0; left: 20px; width: 25px; height: 12px; border-radius: 0 0 12px 12px; background: var(--input) }
.weight { left: 42px; width: 5px; min-height: 12px; border-radius: 1px; background: var(--input); translate: 0 -100% }

.car {
  left: 3px;
  width: 35px;
  min-height: 18px;
  max-height: 56px;
  overflow: hidden;
  border: 2px solid var(--foreground);
  border-radius: 4px 4px 1px 1px;
  background: #ffe9a8;
  translate: 0 -100%;
}

.car svg { display: block; width: 100%; height: 100%; fill: #4a3b12 }

/* The doors are glass, so the passenger shows through them. They follow the clock, and a transition
   would leave them ajar as the car sets off. */
.car::before, .car::after {
  content: "";
  position: absolute;
  inset-block: 0;
  width: calc(50% - 0.4 * var(--open));
  background: color-mix(in srgb, var(--starting) 55%, transparent);
}

.car::before { left: 0; box-shadow: inset -0.5px 0 #0006 }
.car::after { right: 0; box-shadow: inset 0.5px 0 #0006 }

.leaders path { stroke: var(--input); opacity: 0.6 }
.landings { position: relative; margin: 0; padding: 0; list-style: none }
.landings li { position: absolute; display: flex; gap: 6px; align-items: center; margin: 0; translate: 0 -50% }
.landings span { font-size: 12px; line-height: 1; color: var(--muted-foreground); white-space: nowrap }

.landings button {
  flex: none;
  min-width: 32px;
  height: min(32px, 100% - 2px);
  min-height: 0;
  padding: 0 4px;
  border-radius: 16px;
  font-size: 12px;
  font-weight: 600;
  line-height: 1;
}

.landings .destination button { border-color: var(--primary); background: var(--primary); color: var(--primary-foreground) }
.landings .stop button { border-radius: 4px; background: var(--primary); color: var(--primary-foreground) }
.landings :is(.destination, .stop) span { color: var(--primary-text); font-weight: 600 }
.landings .callable button { background: var(--success-soft); color: var(--success); box-shadow: inset 0 0 0 1.5px var(--success-mark) }
.landings .callable span { color: var(--success) }
.committed { inset-inline: 0; border-block: 2px solid var(--stopping); background: color-mix(in srgb, var(--stopping) 28%, transparent) }

/* Its height is fixed, so that the buttons don't move under someone who's about to press one. */
.advice { flex: none; display: grid; align-items: center; height: 64px; padding: 4px 10px; border-radius: 8px; background: var(--muted); font-size: 12px; line-height: 1.35 }
.advice.accepted { background: var(--success-soft); color: var(--success) }
.advice.refused { background: var(--destructive-soft); color: var(--destructive) }

/* The table of trip times */

.matrix { display: grid; grid-template-columns: minmax(0, 1fr); gap: 10px }
.panel.matrix header { align-items: center }
.matrix .full { --tone: color-mix(in srgb, var(--starting) calc(var(--share, 70%) * 0.5), var(--card)) }
.matrix .short { --tone: light-dark(#fdeab8, #54441a) }
.matrix .hop { --tone: light-dark(#f9c19a, #7a3f1c) }
.matrix table { width: 100%; table-layout: fixed }

/* The columns share any spare room evenly. The table would give it all to the last one. */
.matrix :is(col, th):not(:first-child) { width: auto !important }
.matrix th, .matrix td { height: auto; padding: 1px; border: 0; text-align: center }
.matrix th { padding-block: 4px }
.matrix th > * { justify-content: center }
.matrix :is(th, td):first-child { padding-inline: 6px; font-weight: 600; color: var(--muted-foreground) }
.matrix td button { display: block; width: 100%; min-width: 46px; padding: 4px; border-radius: 4px; background: var(--tone); font-size: 12.5px; text-align: center }
.matrix td button:hover { box-shadow: inset 0 0 0 1.5px var(--input) }
.matrix td button[aria-pressed="true"] { box-shadow: inset 0 0 0 2px var(--foreground); font-weight: 700 }
.matrix .key span::before { height: 10px; border-radius: 2px }

/* The tables of stops, late calls and floors */

.pair { display: grid; grid-template-columns: repeat(auto-fit, minmax(min(100%, 440px), 1fr)); gap: 12px; align-items: start }
.sheet { display: grid; grid-template-columns: minmax(0, 1fr); gap: 8px }
.sheet table { width: 100%; min-width: 0; table-layout: auto }
.sheet :is(th, td) { width: auto; height: auto; padding: 5px 6px }
.stops .tables { display: grid; grid-template-columns: repeat(auto-fill, minmax(max(230px, 28%), 1fr)); gap: 12px 24px; align-items: start }
.note { font-size: 12px }
.sheet td input { width: 100%; min-width: 0; height: 28px; min-height: 0; padding-block: 0; text-align: inherit }
.floors td { padding-block: 2px }
.floors :is(th, td):last-child { width: 64px; text-align: center }
.panel.floors { outline: none }
.panel.floors header { align-items: center }
.panel header .end { margin-left: auto }

/* Beside the curves, these are kept low enough for the clock to fit on a laptop's first screen. */
@media (min-width: 1181px) {
  .limit-field .input { height: 28px; min-height: 0; padding-block: 0 }
  .limit-field .input input { height: 26px; min-height: 0 }
}

/* Narrower windows */

@media (max-width: 1180px) {
  .shaper { grid-template-columns: 1fr 1fr }
  .settings { grid-column: 1 / -1 }
  .door-times .parts { column-gap: 24px }
  .limits { grid-template-columns: repeat(3, minmax(0, 1fr)); gap: 4px 24px }
  .limits header { grid-column: 1 / -1 }
}

@media (max-width: 900px) {
  main { grid-template-columns: minmax(0, 1fr) }
  main > * { grid-column: 1 }
  .shaft { position: static; grid-area: auto; height: min(640px, 90dvh) }
  .section { grid-template-columns: 88px 40px minmax(0, 1fr); max-width: 280px; margin-inline: auto }
  .summary { margin-left: 0; flex-basis: 100% }
}

@media (max-width: 620px) {
  .app { padding-inline: 8px }
  .panel { padding-inline: 12px }
  .shaper, .limits { grid-template-columns: minmax(0, 1fr) }
  .summary { column-gap: 12px }
  /* It has two rows with or without stops, so that a call doesn't move the buttons below it. */
  .trip .summary { display: grid; grid-template-columns: 1fr 1fr }
  .chart .key { margin-left: 0 }
  .lane { grid-template-columns: minmax(0, 1fr); gap: 8px }
  .lane .plot { margin-left: 36px }
  .lane.clock { margin-top: 10px }
  .lane.clock input { width: calc(100% - 20px); margin-left: 28px }
  .reading { display: flex; gap: 8px; align-items: baseline }
  .sheet th, .sheet th * { white-space: normal }
}
