@import "stet/look";
@palette { color: #ffb321; gray: cool }

:root { color-scheme: dark; --font-size: 14px; }
html, body { height: 100%; margin: 0; overflow: hidden; background: #0a0d15; }
main { display: flex; flex-direction: column; height: 100dvh; }

.stage { position: relative; flex: 1; min-height: 0; }
canvas { position: absolute; inset: 0; width: 100%; height: 100%; touch-action: none; outline: none; }
.no-gpu { position: absolute; inset: 40% 0 auto; text-align: center; }
