@import "stet/look";
@palette { color: #ffb321; gray: cool }

:root { color-scheme: dark; --font-size: 14px; }
html, body { height: 100%; margin: 0; overflow: hidden; background: #0a0d15; }
main { display: flex; flex-direction: column; height: 100dvh; }
main > header, main > footer { display: flex; flex-wrap: wrap; align-items: center; justify-content: space-between; gap: 8px 20px; padding: 10px 20px; }

h1 { font-size: 1.25rem; }
hgroup p { margin: 0; color: var(--muted-foreground); }

.figures { display: flex; gap: 28px; margin: 0; }
.figures div { text-align: end; }
.figures dt { color: var(--muted-foreground); font-size: 0.75rem; white-space: nowrap; }
.figures dd { margin: 0; font-size: 1.15rem; font-weight: 600; font-variant-numeric: tabular-nums; }

.stage { position: relative; flex: 1; min-height: 0; }
canvas { position: absolute; inset: 0; width: 100%; height: 100%; touch-action: none; outline: none; }
.no-gpu { position: absolute; inset: 40% 0 auto; text-align: center; }
