@import "stet/look";
@palette { color: #8a4b22; gray: warm }

:root {
  --paper: #fbf4e2;
  --ink: #33261f;
  --ban: #b3122a;
  --font-size: 14px;
  --font-heading: "Iowan Old Style", "Palatino Linotype", Georgia, "DejaVu Serif", serif;
  --spacing: 3.5px;
}

main { display: flex; height: 100dvh; overflow: hidden; color: var(--ink); }

/* The map, and what floats over it */
.map { position: relative; flex: 1; overflow: clip; background: #2f7f95; user-select: none; }
canvas { position: absolute; width: 100%; height: 100%; touch-action: none; cursor: crosshair; }
.toolbar { position: absolute; top: 10px; left: 10px; display: flex; gap: 8px; }
.toolbar .segmented { background: #efe3c6; box-shadow: 0 1px 4px #0005; }
.hint {
  position: absolute; bottom: 12px; left: 50%; translate: -50%; width: max-content; max-width: 90%;
  margin: 0; padding: 5px 16px; border-radius: 16px; pointer-events: none;
  background: var(--ink); color: var(--paper); text-align: center;
}
.pen {
  position: absolute; z-index: 1; width: 18px; height: 18px; translate: -50% -50%; pointer-events: none;
  border: 3px solid #b3122a; border-radius: 50%; box-shadow: 0 0 0 2px var(--paper), inset 0 0 0 2px var(--paper);
}
canvas:focus-visible { outline-offset: -3px; }
canvas:not(:focus-visible) ~ :is(.pen, #pen-help), canvas:focus-visible ~ .hint:not(#pen-help) { display: none; }
.country-name, .town-name, .rate {
  position: absolute; pointer-events: none; font-weight: 700; line-height: 1.25; white-space: nowrap;
}
.country-name, .town-name {
  translate: -50% 0; font-family: var(--font-heading);
  paint-order: stroke; -webkit-text-stroke: 3px var(--paper);
}
.country-name { translate: -50% -50%; font-style: italic; -webkit-text-stroke-width: 4px; }
.country-name span { -webkit-text-fill-color: color-mix(in srgb, currentColor 60%, black); }
.rate {
  translate: -50% -50%; padding: 0 0.35em; border-radius: 0.3em;
  background: var(--ink); color: #ffdb5e;
}
.rate.closed { background: var(--ban); color: white; }
.rate:has(svg) { display: flex; align-items: center; gap: 0.25em; padding-right: 0; overflow: clip; }
.rate svg { width: 1.35em; height: 1.25em; padding: 0.1em; background: var(--ban); color: white; stroke-width: 3; }
.leaders { position: absolute; width: 100%; height: 100%; pointer-events: none; }
.leaders line { stroke: #ffdb5e; stroke-width: 1.5; stroke-linecap: round; filter: drop-shadow(0 0 0.6px #000) drop-shadow(0 0 0.6px #000); }
.toasts { --toasts-inset: auto auto 1rem 1rem; }

/* The panel */
aside { position: relative; width: 340px; padding: 14px 16px; overflow-y: auto; background: var(--paper); border-left: 3px solid var(--ink); }
aside h1 { font-size: 20px; font-weight: 700; }
aside h2 { margin: 0; font-size: 14px; font-weight: 700; }
aside p { margin: 0; font-size: 13px; line-height: 1.4; }
aside section { display: grid; gap: 6px; margin-top: 10px; padding-top: 10px; border-top: 1px solid #dccba4; }
.swatch { display: inline-block; flex: none; width: 11px; height: 11px; border-radius: 3px; background: currentColor; }
.slider { display: flex; flex-wrap: wrap; justify-content: space-between; gap: 0; }
.slider input { width: 100%; }
.tariff { display: grid; grid-template-columns: 46px 1fr 36px 48px 44px; gap: 6px; align-items: center; font-size: 13px; }
.tariff > span { text-transform: capitalize; }
.tariff > input { width: 100%; min-width: 0; }
.tariff > b { text-align: right; }
.tariff label { display: flex; justify-content: center; height: 100%; }
.tariff label input { align-self: center; margin: 0; }
.tariff.choices { margin-top: -6px; align-items: end; text-align: center; }
.tariff.choices small { font-size: 11px; line-height: 1.1; color: inherit; }
.tariff.choices small:first-child { grid-column: 4; }
.tariff.banned > span { color: var(--ban); font-weight: 700; text-decoration: line-through; }
.tariff.unset > input { filter: grayscale(1); opacity: 0.5; }
.members, .lessons { display: flex; flex-wrap: wrap; gap: 4px; }
.members label { display: flex; align-items: center; gap: 4px; margin-right: 8px; font-size: 13px; }
.lessons button { flex: auto; padding-inline: 4px; font-size: 12px; }
.figures { display: grid; grid-template-columns: repeat(3, 1fr); gap: 6px; margin: 10px 0 0; }
.figures > div { padding: 6px 8px; border-radius: 8px; background: #f1e5c6; }
.figures dt { font-size: 11px; font-weight: 400; white-space: nowrap; }
.figures dd { margin: 0; font-size: 18px; font-weight: 700; font-variant-numeric: tabular-nums; }
.figures svg { display: block; width: 100%; height: 26px; overflow: visible; }
.figures line { stroke: var(--primary); stroke-width: 2; stroke-linecap: round; vector-effect: non-scaling-stroke; }
.goals { display: grid; gap: 5px; margin: 0; padding: 0; font-size: 13px; line-height: 1.3; }
.goals li { display: flex; gap: 6px; margin: 0; }
.goals svg { flex: none; }
.goals .met { color: #0a6b4b; font-weight: 600; }
.inspector header { display: flex; align-items: center; justify-content: space-between; }
.inspector > * { min-width: 0; }
.inspector th, .inspector td { height: auto; padding: 4px; font-size: 12px; white-space: nowrap; }
.inspector .swatch { margin-right: 4px; }
.rates tbody tr > :first-child { text-transform: capitalize; }
.offers tbody tr:first-child { --row-background: #ffe9a3; font-weight: 700; }
.gains > * { min-width: 0; }
.gains header { display: flex; align-items: center; justify-content: space-between; height: 20px; }
.gains .muted { font-size: 12px; }
.gains th, .gains td { height: auto; padding: 2px 4px; font-size: 12px; line-height: 1.15; white-space: nowrap; }
.gains thead th { white-space: normal; vertical-align: bottom; }
.gains tbody tr:last-child { --row-background: #f1e5c6; font-weight: 700; }
.gains button { white-space: nowrap; }
.gains .swatch { margin-right: 4px; }
.gains .change { display: block; font-size: 11px; color: var(--muted-foreground); }
.gains .rise { color: #14509e; }
.gains .fall { color: #a8380c; }
.gains.stale :is(tbody, .verdict) { opacity: 0.45; }

@media (max-width: 760px) and (orientation: portrait) {
  main { flex-direction: column; }
  .map { flex: 0 0 min(100vw, 55dvh); }
  .hint { font-size: 11px; left: 8px; translate: 0; max-width: 60%; }
  .inspector { order: -1; margin: 0 0 14px; padding: 0; border: 0; }
  aside { display: flex; flex-direction: column; width: auto; border-left: 0; border-top: 3px solid var(--ink); }
}
