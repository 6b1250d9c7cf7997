@import "stet/look";

@palette { color: #35c9b0; gray: cool }

:root {
  --font-size: 14px;
  --spacing: 3.5px;
  --night: #070a14;
  --slate: #0d1322;
  --raised: #151d31;
  --rule: #232e49;
  --quiet: #93a1c0;
  --gold: #ffcf5c;
  --red: #ff6b5e;
  --mint: #4fe3b4;
}

html, body { height: 100%; margin: 0; overflow: hidden; background: var(--night); }
main { display: grid; grid-template-columns: 344px 1fr; height: 100dvh; }

/* The stage */

.stage { position: relative; min-width: 0; min-height: 0; }
.stage canvas { position: absolute; inset: 0; width: 100%; height: 100%; touch-action: none; cursor: grab; }
.stage canvas.on-target { cursor: pointer; }
.stage canvas:focus-visible { outline: 2px solid var(--mint); outline-offset: -2px; }
.no-gpu { position: absolute; inset: 45% 1rem auto; text-align: center; }

.gauges, .alarm, .hint { position: absolute; left: 50%; translate: -50%; width: max-content; margin: 0; border-radius: 12px; }
.gauges { top: 12px; display: flex; align-items: center; gap: 18px; padding: 7px 10px; background: #0d1322e6; border: 1px solid var(--rule); }
.gauges dl { display: flex; gap: 14px; margin: 0; }
.gauges dl > div { display: flex; flex-direction: column-reverse; min-width: 52px; line-height: 1.2; }
.gauges dt { font-size: 11px; font-weight: normal; color: var(--quiet); }
.gauges dd { margin: 0; font-size: 17px; font-weight: 600; font-variant-numeric: tabular-nums; }
.gauges > svg { width: 170px; height: 36px; border-radius: 5px; background: var(--night); }
.gauges .moving { fill: var(--mint); opacity: 0.55; }
.gauges .stuck { fill: var(--red); }
.alarm, .hint { bottom: 10px; max-width: calc(100% - 240px); padding: 6px 14px; pointer-events: none; }
.alarm { color: #ffd9d4; background: #4a0f0ce6; border: 1px solid #a5332a; }
.hint { color: #c3cee6; background: #0d1322e6; border: 1px solid var(--rule); }

/* The panel */

.panel {
  display: flex;
  flex-direction: column;
  gap: 16px;
  padding: 20px;
  overflow-y: auto;
  background: var(--slate);
  border-right: 1px solid var(--rule);
}

.panel > * { flex: none; }
.panel :is(h1, h2, p) { margin: 0; }
.panel h1 { font-size: 22px; letter-spacing: -0.01em; }
.panel .intro { margin-top: -12px; }
.panel section { display: grid; gap: 10px; }
.panel section > header { display: flex; align-items: baseline; gap: 6px; }
.panel h3 { font-size: 14px; }
.panel button:not(.turn, .link, .row-link, [role=tab]), .stage button { background: var(--raised); border: 1px solid var(--rule); }
.panel button:not(.turn, .link, .row-link, [role=tab], :disabled):hover, .stage button:hover { background: var(--rule); }
.panel button[aria-pressed=true]:not(.turn, .link, .row-link, [role=tab]) { color: var(--mint); border-color: currentColor; background: #4fe3b414; }
.scope, .panel .muted { color: var(--quiet); }
.scope.chosen { color: white; }

.verdict { --tone: var(--gold); position: relative; display: grid; gap: 8px; padding: 14px; border-radius: 10px; background: var(--raised); }
.verdict.safe { --tone: var(--mint); }
.panel .verdict button.small { position: absolute; top: 12px; right: 12px; color: var(--tone); border-color: color-mix(in srgb, var(--tone) 45%, transparent); }
.verdict h2 { display: flex; align-items: center; gap: 8px; margin: 0; font-size: 18px; color: var(--tone); }

/* The dials mustn't move under the pointer when the verdict's words change. So there's always a
   last row for the note on second lanes, which reaches into the padding. */
.verdict { grid-template-rows: auto auto auto 4px; }
.reason { min-height: 4lh; }
.reach { display: flex; align-items: center; gap: 6px; color: var(--quiet); }
.reach.stranded, .one-seam { color: #f7a8e0; }
.panel .one-seam { margin-top: -6px; font-size: 12px; line-height: 1.2; }

.dials { display: flex; justify-content: space-evenly; }
.dial { position: relative; display: grid; grid-template-columns: 62px 62px; }
.dial span { position: absolute; inset: 0; width: 3.5em; height: 2lh; margin: auto; font-size: 12px; line-height: 1.2; text-align: center; color: var(--quiet); pointer-events: none; }
.turn { display: block; height: 62px; padding: 0; border-radius: 12px; color: #cfe0ff; cursor: pointer; }
.turn:hover { background: var(--raised); }
.turn svg { display: block; width: 100%; height: 100%; fill: none; stroke: currentColor; stroke-width: 3; stroke-linecap: round; stroke-linejoin: round; }
.turn .cross { display: none; stroke: var(--red); }
.turn.ban-everywhere { color: #39456a; }
.turn.ban-somewhere .way { stroke-dasharray: 1 6; }
.turn.ban-somewhere .cross { display: block; opacity: 0.55; }
.turn.ban-everywhere .cross { display: block; }
.schemes, .patterns { display: grid; grid-template-columns: repeat(3, 1fr); gap: 6px; }
.schemes button { padding-inline: 0; font-size: 12px; }
.seam { display: grid; grid-template-columns: auto 1fr auto auto; align-items: center; gap: 6px; }
.seam > svg { color: var(--quiet); }

.panel [role=tabpanel] { display: grid; gap: 18px; padding: 0; }
.sizes { display: grid; grid-template-columns: repeat(4, 1fr); gap: 6px; }
.slider > * { grid-area: auto; }
.slider { display: grid; grid-template-columns: 68px 1fr 68px; align-items: center; gap: 8px; }
.slider input { min-width: 0; }
.slider output { color: var(--quiet); text-align: end; font-variant-numeric: tabular-nums; }

/* The puzzles */

.puzzles, .puzzle ul { display: grid; gap: 6px; margin: 0; padding: 0; list-style: none; }
.puzzles button { display: grid; grid-template-columns: auto 1fr; gap: 2px 8px; justify-items: start; width: 100%; height: auto; padding: 8px 10px; text-align: start; white-space: normal; }
.puzzles small { grid-column: 2; font-weight: normal; color: var(--quiet); }
.panel .puzzle { gap: 6px; }
.puzzle h2 { font-size: 16px; }
.puzzle .link + .link { margin-left: 6px; }
.puzzle li { display: flex; align-items: center; gap: 6px; margin: 0; font-size: 13px; }
.met > svg, li.met { color: var(--mint); }
.toasts { --toasts-inset: auto 1rem 4rem auto; }

/* The trials */

.trial-controls { display: flex; flex-wrap: wrap; align-items: center; gap: 4px 6px; margin: auto -20px -20px; padding: 9px 20px; background: var(--slate); border-top: 1px solid var(--rule); }
.trial-controls p { width: 100%; font-size: 12px; }
.panel .results { --border: var(--rule); display: flex; flex-direction: column; margin-top: 10px; }
.results > * { flex: none; }
.results table { font-size: 13px; }
.results tr { --row-background: transparent; }
.results :is(table, thead, th) { background: none; }
.results :is(th, td) { height: auto; padding: 5px 6px; line-height: 1.25; vertical-align: baseline; }
.results th { font-size: 12px; }
.results td small { display: block; font-size: 12px; color: var(--quiet); }
.trial-rows .knots { margin-left: 8px; color: var(--gold); }
.trial-rows .knots.safe { color: var(--mint); }
.trial-rows .row-link { display: inline; width: auto; }
.trial-rows tr:has(.row-link):hover { --row-background: var(--raised); }
.trial-rows tr:has(.row-link[aria-pressed=true]) { --row-background: var(--rule); }
.glow-note { font-size: 12px; }
.trial-badge { display: inline-block; min-width: 16px; border-radius: 8px; font-size: 11px; line-height: 16px; text-align: center; color: var(--night); }

.chart { position: relative; width: 100%; max-width: 480px; margin: 0; }
.chart > svg { display: block; width: 100%; border-radius: 6px; }
.chart figcaption { margin: 0; font-size: 12px; text-align: center; color: var(--quiet); }
.chart text { font-size: 11px; fill: var(--quiet); text-anchor: middle; dominant-baseline: central; }
.chart .delay-label { text-anchor: end; }
.chart :is(.axis-name, .none-yet) { font-size: 12px; fill: #c3cee6; }
.chart .rule { stroke: var(--rule); }
.chart .cursor { stroke: var(--quiet); }
.chart .load-figures { position: absolute; z-index: 5; top: calc(100% + 4px); width: 100%; box-sizing: border-box; margin: 0; padding: 2px; background: var(--raised); border: 1px solid var(--quiet); border-radius: 8px; box-shadow: 0 8px 20px 6px var(--slate); pointer-events: none; }
.load-figures :is(th:first-child, td:first-child) { text-align: start; }
.curve { fill: currentColor; }
.curve :is(polyline, .cross) { fill: none; stroke: currentColor; stroke-width: 1.6; stroke-linejoin: round; }
.curve.chosen polyline { stroke-width: 3.2; }
.curve .cross { stroke-width: 2.2; }
.curve .beyond { stroke-dasharray: 3 3; }
.curve text { font-weight: bold; fill: var(--night); }

@media (min-width: 1240px) {
  main:has(.results) { padding-right: 400px; }
  main:has(.results) .gauges > svg { width: 70px; }
  .panel { scroll-padding-bottom: 72px; }
  .trial-controls { position: sticky; bottom: -20px; }
  .panel .results { position: fixed; inset: 0 0 0 auto; width: 400px; margin: 0; padding: 12px 14px; overflow-y: auto; background: var(--slate); border-left: 1px solid var(--rule); }
}

/* The tools and the help */

.parts { position: relative; }
.tools { position: absolute; top: 0; right: 0; display: flex; gap: 4px; }
.help[open] { display: grid; grid-template-columns: repeat(auto-fit, minmax(min(26rem, 100%), 1fr)); gap: 12px 32px; width: min(76rem, 92vw); max-width: none; background: var(--slate); }
.help section { display: grid; align-content: start; gap: 10px; }
.help :is(h2, p) { margin: 0; outline: none; }
.help h2 { font-size: 17px; }
.help > button { grid-column: 1 / -1; }
.help li b { flex: none; width: 5.2em; }
.help ul { display: grid; gap: 6px; margin: 0; padding: 0; list-style: none; }
.help li { display: flex; align-items: baseline; gap: 10px; margin: 0; }
.help i { flex: none; width: 20px; height: 8px; border-radius: 4px; }
.help i.cut { height: 20px; align-self: start; border-radius: 50%; background: linear-gradient(white, white) center / 14px 4px no-repeat; }
.help i.hot_spot { height: 20px; align-self: start; border-radius: 50%; mask: radial-gradient(closest-side, #0000 45%, #000 50% 62%, #0000 67% 80%, #000 85%); }
.help i.ban { height: 3px; translate: 0 -3px; }

@media (max-width: 720px) {
  main { grid-template: 52dvh 1fr / 1fr; }
  .stage { order: -1; }
  .gauges, .gauges dl { gap: 8px; }
  .alarm, .hint { left: 8px; translate: none; max-width: calc(100% - 130px); font-size: 12px; }
  .panel { padding: 14px; border-right: 0; border-top: 1px solid var(--rule); }
  .trial-controls { margin: auto -14px -14px; padding-inline: 14px; }
}
