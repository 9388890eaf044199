@import "stet/look";

@palette { color: #c9ccd1; gray: neutral; buttons: ink }

:root {
  --silver: #eceef0;
  --pewter: #b0b3b8;
  --soot: #0b0b0c;
  --radius: 0;
  --font-sans: "Iowan Old Style", "Palatino Linotype", Palatino, Georgia, "Liberation Serif", serif;
  --font-heading: var(--font-sans);

  /* One unit of the picture, which picture/screen.stet works out in the same way. */
  --unit: min(100vw / 820, 100dvh / 720);
}

main {
  position: fixed;
  inset: 0;
  overflow: hidden;
  background: var(--soot);
  color: var(--silver);
  font-variant-numeric: lining-nums tabular-nums;
  user-select: none;
  -webkit-user-select: none;
}

/* No touch zooms a race in, but zoom.stet lets a pinch zoom one out. */
.zoom-locked { touch-action: none }
.zoom-locked.zoomed { touch-action: pinch-zoom }

/* This moves nothing. Chromium only applies a new limit on zoom at a layout, which it causes. */
head:has(meta[content*="maximum-scale"]) + body { position: relative }

canvas {
  position: absolute;
  inset: 0;
  width: 100%;
  height: 100%;
}

kbd {
  padding: 0 0.35em;
  border: 1px solid;
  border-bottom-width: 3px;
  border-radius: 0.2em;
  background: none;
  color: inherit;
  font: inherit;
  font-weight: bold;
}

.crew-naga { background: var(--soot); color: var(--silver) }
.crew-hamsa { background: var(--silver); color: var(--soot) }

.title-card {
  display: flex;
  flex-direction: column;
  gap: 0.85em;
  padding: 2.2em;
  outline: 0.25em double var(--pewter);
  outline-offset: -0.95em;
  background: radial-gradient(#1e1f21, var(--soot) 80%);
  box-shadow: 0 0 3em black;
  color: var(--silver);
  font-size: max(18 * var(--unit), 14px);
  line-height: 1.35;
  text-align: center;
}

.title-card :is(h1, h2, h3, p) { margin: 0 }
.title-card h2 { font-size: 2em }

.title-card :is(h1, h2) {
  font-style: italic;
  font-weight: normal;
  line-height: 1.1;
  text-shadow: 0 0 0.4em rgb(255 255 255 / 45%);
}

.title-card button {
  flex-shrink: 0;
  height: auto;
  padding: 0.5em;
  line-height: 1.3;
}

.choices { display: flex; gap: 0.5em }
.choices button { flex: 1 }
button { font-size: 1em }

.wear {
  background: radial-gradient(farthest-corner, transparent 62%, rgb(0 0 0 / 45%));
  pointer-events: none;
}
