@import "stet/look";

@palette { color: #c9ccd1; gray: neutral; buttons: ink }

:root {
  --silver: #eceef0;
  --pewter: #b0b3b8;
  --soot: #0b0b0c;
  --radius: 0;
  --font-sans: "Iowan Old Style", "Palatino Linotype", Palatino, Georgia, "Liberation Serif", serif;
  --font-heading: var(--font-sans);

  /* One unit of the picture, which picture/screen.stet works out in the same way. */
  --unit: min(100vw / 820, 100dvh / 720);
}

main {
  position: fixed;
  inset: 0;
  overflow: hidden;
  background: var(--soot);
  color: var(--silver);
  font-variant-numeric: lining-nums tabular-nums;
  user-select: none;
  -webkit-user-select: none;
}

canvas {
  position: absolute;
  inset: 0;
  width: 100%;
  height: 100%;
}

kbd {
  padding: 0 0.35em;
  border: 1px solid;
  border-bottom-width: 3px;
  border-radius: 0.2em;
  background: none;
  color: inherit;
  font: inherit;
  font-weight: bold;
}

.crew-naga { background: var(--soot); color: var(--silver) }
.crew-hamsa { background: var(--silver); color: var(--soot) }
