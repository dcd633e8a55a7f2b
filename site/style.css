@import "stet/look";
@palette { color: #ffb321; gray: cool }

:root { color-scheme: dark; --font-size: 14px; }
html, body { height: 100%; margin: 0; overflow: hidden; background: #0a0d15; }
main { background: #0a0d15; display: flex; flex-direction: column; height: 100dvh; }
main > header, main > footer { display: flex; flex-wrap: wrap; align-items: center; justify-content: space-between; gap: 8px 20px; padding: 10px 20px; }

h1 { font-size: 1.25rem; }
hgroup p { margin: 0; color: var(--muted-foreground); }

.figures { display: flex; gap: 28px; margin: 0; }
.figures div { text-align: end; }
.figures dt { color: var(--muted-foreground); font-size: 0.75rem; white-space: nowrap; }
.figures dd { margin: 0; font-size: 1.15rem; font-weight: 600; font-variant-numeric: tabular-nums; }

.stage { position: relative; flex: 1; min-height: 0; }
canvas { position: absolute; inset: 0; width: 100%; height: 100%; touch-action: none; outline: none; }
canvas.move { cursor: grab; }
canvas.move:active { cursor: grabbing; }
canvas.paint { cursor: crosshair; }
.no-gpu { position: absolute; inset: 40% 0 auto; text-align: center; }
.caption { position: absolute; inset: 14px 14px auto; width: fit-content; margin: 0 auto; padding: 8px 16px; border-radius: 18px; background: #0a0d15e0; font-size: 1.05rem; text-align: center; pointer-events: none; }

.products { display: flex; align-items: center; gap: 2px; min-width: 0; overflow-x: auto; }
.products > span { margin-inline-end: 8px; white-space: nowrap; }
.products button { position: relative; display: grid; place-items: center; flex: none; width: 32px; height: 34px; border-radius: 7px; overflow: hidden; background: color-mix(in srgb, currentColor 13%, transparent); cursor: pointer; transition: none; }
.products button:hover, .products button[aria-pressed="true"] { background: color-mix(in srgb, currentColor 35%, transparent); }
.products svg { width: 19px; height: 19px; }
.craze-left { position: absolute; inset: auto auto 0 0; height: 3px; background: white; }

.toasts { --toasts-inset: 72px 16px auto auto; }
