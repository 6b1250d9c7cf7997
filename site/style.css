@import "stet/look";

@palette { color: #35c9b0; gray: cool }

:root {
  --font-size: 14px;
  --spacing: 3.5px;
  --night: #070a14;
}

html, body { height: 100%; margin: 0; overflow: hidden; background: var(--night); }
main { display: grid; height: 100dvh; }

.stage { position: relative; min-width: 0; min-height: 0; }
.stage canvas { position: absolute; inset: 0; width: 100%; height: 100%; touch-action: none; cursor: grab; }
.stage canvas.on-target { cursor: pointer; }
.no-gpu { position: absolute; inset: 45% 1rem auto; text-align: center; }
