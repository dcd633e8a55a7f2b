@import "stet/look";
@palette { color: #ffb321; gray: cool }

:root { color-scheme: dark; --font-size: 14px; --night: #0a0d15; --amber: #ffb321; }
html, body { height: 100%; margin: 0; overflow: hidden; }
main { display: flex; flex-direction: column; height: 100dvh; background: var(--night); }
main > header, main > footer { display: flex; align-items: center; justify-content: space-between; gap: 8px 20px; padding: 10px 20px; }
main > footer { flex-wrap: wrap; column-gap: 12px; }
main > footer > .row { flex: none; flex-wrap: nowrap; }
.products-and-zoom { display: flex; flex-basis: 100%; align-items: center; gap: 20px; min-width: 0; }

/* The zoom buttons keep off the canvas, where they'd cover a corner of the floor. */
.zoom > * { position: static; }

h1 { font-size: 1.25rem; }
hgroup p { margin: 0; color: var(--muted-foreground); }

.figures { display: flex; gap: 28px; margin: 0; white-space: nowrap; }
.figures div { text-align: end; }
.figures dt { color: var(--muted-foreground); font-size: 0.75rem; }
.figures dd { margin: 0; font-size: 1.15rem; font-weight: 600; font-variant-numeric: tabular-nums; }

.countdown { margin: 0; color: var(--muted-foreground); line-height: 32px; white-space: nowrap; }
.countdown b { color: var(--amber); font-size: 1.4rem; line-height: 1; font-variant-numeric: tabular-nums; }
header:has(.countdown) hgroup p { display: none; }
.lanes { font-variant-numeric: tabular-nums; white-space: nowrap; }

.stage { position: relative; flex: 1; min-height: 0; }
canvas { position: absolute; inset: 0; width: 100%; height: 100%; touch-action: none; }
canvas.move { cursor: grab; }
canvas.move:active { cursor: grabbing; }

/* Without an :active rule, Chromium gives a finger at the floor's edge to the nearest control. */
canvas:is(.paint, .rub), canvas:is(.paint, .rub):active { cursor: crosshair; }

.no-gpu { position: absolute; inset: 40% 0 auto; text-align: center; }
.caption { position: absolute; inset: 14px 14px auto; width: fit-content; margin: 0 auto; padding: 8px 16px; border-radius: 18px; background: var(--night); font-size: 1.05rem; text-align: center; pointer-events: none; }
.toasts { --toasts-inset: 72px 16px auto auto; }

.products { display: flex; flex: 1; align-items: center; justify-content: center; gap: 2px; min-width: 0; }
.products > span { margin-inline-end: 8px; white-space: nowrap; }
.products svg { width: 19px; height: 19px; }

/* Their colors change several times a second, so a transition would never stop running. */
.products button { position: relative; display: grid; place-items: center; flex: 0 1 32px; min-width: 0; height: 34px; border-radius: 7px; overflow: hidden; background: color-mix(in srgb, currentColor 13%, transparent); cursor: pointer; transition: none; }
.products button:hover, .products button[aria-pressed="true"] { background: color-mix(in srgb, currentColor 35%, transparent); }
.craze-left { position: absolute; inset: auto auto 0 0; height: 3px; background: white; }

dialog.help { width: min(38rem, 92vw); }
dialog h2 { outline: none; }
dialog.help p, dialog.help ul { margin: 0 0 12px; color: inherit; }
dialog.help dl.shortcuts { display: block; columns: 2; column-gap: 32px; }

dialog.result { width: min(46rem, 94vw); }
dialog.result h2 { margin: 0; color: var(--amber); font-size: 1.6rem; }
.desks { display: flex; margin-block-end: 12px; flex-wrap: wrap; align-items: center; gap: 12px 20px; }
.desks > * { flex: 1 1 19rem; min-width: 0; }
.desks > .thumbnail { flex-basis: 14rem; }
.desks :is(th, td) { height: auto; padding: 4px; }
.desks th button { white-space: normal; }

.chart { margin: 12px 0; }
.chart figcaption { display: flex; flex-wrap: wrap; gap: 2px 16px; }
.chart .key::before { content: ""; display: inline-block; width: 14px; margin-inline-end: 6px; vertical-align: middle; }
.chart .ours::before { height: 10px; background: var(--amber); }
.chart .plain-floor::before { height: 2px; background: white; }
.chart svg { display: block; width: 100%; max-height: 190px; }
.chart rect { fill: var(--amber); fill-opacity: 0.75; }
.chart line { stroke: white; stroke-width: 1.5; }
.chart .rule { stroke-opacity: 0.15; stroke-width: 1; }
.chart text { fill: var(--muted-foreground); font-size: 11px; }

dialog.choices { width: min(42rem, 94vw); }
.choices ol { display: grid; grid-template-columns: repeat(auto-fill, minmax(min(11rem, 45%), 1fr)); gap: 8px; margin: 12px 0; padding: 0; list-style: none; }
.choices li { margin: 0; }
.choices li button { display: grid; gap: 4px; width: 100%; padding: 6px; border-radius: 8px; text-align: start; cursor: pointer; }
.choices li button:hover { background: color-mix(in srgb, white 10%, transparent); }
.choices b { color: var(--amber); }

.thumbnail { width: 100%; height: auto; border-radius: 6px; background: var(--night); }
.thumbnail rect { fill: #262c3f; }
.thumbnail .desk { fill: #e4dac4; stroke: #e4dac4; stroke-width: 0.6; }
.thumbnail path { fill: #6dff8a; }
.thumbnail text { fill: var(--night); font-size: 3px; font-weight: 700; text-anchor: middle; dominant-baseline: central; }

/* Words that have no room are left for screen readers. `clip` only acts on what's out of the flow, so a layout below hides them by `position: absolute`. */
header hgroup, main > footer > .row button > span { clip: rect(0 0 0 0); }

@media (max-width: 1200px) {
  header hgroup p { display: none; }
}

/* In a narrow window the buttons show just their icons, and a countdown takes the title's place. */
@media (max-width: 1090px) {
  main > footer > .row :is(button.ghost, .segmented button) { width: 36px; min-width: 0; padding-inline: 0; }
  main > footer > .row button > span, header:has(.countdown) hgroup { position: absolute; }
}

/* A phone that's held either way. */
@media (max-width: 680px), (max-width: 932px) and (max-height: 430px) {
  main > footer > .row { --gap: 2px; }
  h1 { font-size: 1.05rem; }
  .lanes { margin-inline: 6px auto; }
  .products { display: grid; }
  .products > span { display: none; }
}

/* A phone that's upright. This also applies to a small one that's sideways, where the next layout overrides some of it. */
@media (max-width: 680px) {
  main > header, main > footer { flex-wrap: wrap; gap: 4px 0; padding: 4px 10px; }
  main > footer > .shift { order: 1; flex-basis: 100%; flex-wrap: wrap; }
  main > footer > .row :is(button.ghost, .segmented button) { width: 31px; }
  dialog:is(.result, .choices) { padding-inline: 14px; }
  .products { grid-template-columns: repeat(10, 1fr); }
  h1 { line-height: 32px; }
  .zoom { position: absolute; inset: 4px 10px auto auto; }
  .figures { flex-basis: 100%; justify-content: space-between; }
  .figures div { text-align: start; }
}

/* A phone that's held sideways has height for just one row above the floor and one below, so the zoom and the products go beside it. Each button keeps the size that it has in a taller window. */
@media (min-width: 568px) and (max-width: 932px) and (max-height: 430px) {
  main {
    --columns: 4;
    --product-width: 32px;
    --side-width: calc(var(--columns) * (var(--product-width) + 2px));
    display: grid;
    grid-template: "figures figures speeds" auto "floor floor floor" minmax(0, 1fr) "tools shift shift" auto / auto minmax(0, 1fr) auto;
    gap: 2px 8px;
    padding: 2px 10px;
  }

  main > header { grid-area: figures; flex-wrap: nowrap; gap: 12px; padding: 0; }
  main > footer { display: contents; }
  main > footer > .tools { grid-area: tools; }
  main > footer > .shift { grid-area: shift; flex-wrap: nowrap; }
  main > footer > .speeds { grid-area: speeds; }
  .stage { grid-area: floor; margin-inline: -10px calc(var(--side-width) + 4px); }
  .products-and-zoom { grid-area: floor; justify-self: end; flex-direction: column-reverse; align-items: end; gap: 4px; }
  .zoom { position: static; }
  .products { grid-template-columns: repeat(var(--columns), var(--product-width)); align-content: start; min-height: 0; overflow-y: auto; scrollbar-width: none; }
  h1 { white-space: nowrap; }
  .figures { flex-basis: auto; gap: 12px; }
  .countdown { line-height: 20px; }
  .countdown b { font-size: 1.15rem; }
  .countdown b + b::before { content: "\A"; white-space: pre; }
  .caption { inset: 4px 4px auto; padding: 2px 10px; font-size: 0.85rem; }
  .toasts { --toasts-inset: -6px auto auto 10px; }
  .toast { padding-block: 2px; font-size: 0.85rem; }
  .toast button { min-height: 28px; }

  @media (max-width: 843px) {
    header hgroup { position: absolute; }
  }

  /* A product is as wide as when upright, where ten share the window's width, less its padding on two sides and their nine gaps. */
  @media (max-width: 680px) {
    main { --columns: 2; --product-width: calc((100vw - 2 * 10px - 9 * 2px) / 10); }
  }
}
