/* On a wide screen a card stands to the left, and leaves the boats in view. */
.billing {
  position: absolute;
  top: 50%;
  left: 50%;
  translate: -50% -50%;
  width: min(30em, 100% - 16px);
  max-height: calc(100% - 12px);
  overflow-y: auto;
  gap: 0.6em;
}

/* The last result has the most to say. */
.billing.finale { font-size: max(16 * var(--unit), 14px) }
.finale h2 { font-size: 1.65em }

/* If the main button were out of view, its focus would scroll the card's heading away. */
.billing > :is(.primary, :has(.primary)) {
  position: sticky;
  bottom: 0;
}

.billing > :has(.primary) { background: var(--soot) }

@media (min-aspect-ratio: 3 / 2) and (min-height: 480px) {
  .billing { left: 27% }
}

@media (max-width: 479px) {
  .record br { display: none }
}

/* The opening titles give up their trimmings before any of their words. */
@media (max-height: 639px), (max-width: 359px) {
  .billing.opening { gap: 0.35em; padding: 1.5em }
  .opening .lotus { display: none }
  .opening h1 { font-size: 1.9em }
  .opening .primary { margin-block: 0.25em }
}

/* A phone that's on its side has no height to spare. */
@media (max-height: 479px) {
  .billing { width: min(50em, 100% - 16px); gap: 0.4em; padding-block: 1.5em }
  .billing .lotus, .record br { display: none }
  .billing.opening { gap: 0.25em; line-height: 1.25 }
  .opening .kicker { display: none }
  .opening .skipper { padding-block: 0.2em; line-height: 1.15 }
  .billing .rhythm { margin-block: 0 }
  .billing [role="alert"] > * { display: inline-block; padding-inline: 0.2em }
}

.intertitle {
  position: absolute;
  inset: 0;
  display: grid;
  padding: calc(56 * var(--unit));
  background: var(--soot);
}

.intertitle .title-card {
  justify-content: center;
  gap: 0.5em;
  font-size: calc(42 * var(--unit));
}

.intertitle .verdict { font-size: max(0.8em, 14px); text-wrap: balance }

h1 { font-size: 2.45em }
b { font-variant: small-caps; letter-spacing: 0.04em }

.kicker {
  color: var(--pewter);
  font-size: 0.8em;
  letter-spacing: 0.2em;
  text-transform: uppercase;
}

.aside { color: var(--pewter); font-style: italic }

.lotus {
  flex: none;
  align-self: center;
  width: 12em;
  fill: none;
  stroke: var(--silver);
  stroke-width: 1.2;
}

.skipper { flex-direction: column; gap: 0; min-width: 0; font-size: 0.92em; white-space: normal }
.title-card .skipper { padding-inline: 0.15em }
.skipper span { font-size: 0.9em }
.skipper small { color: var(--pewter); font-size: 0.9em; font-style: italic }

/* These stand side by side if the card is wide enough. */
.halves {
  display: grid;
  grid-template-columns: repeat(auto-fit, minmax(min(16em, 100%), 1fr));
  gap: inherit;
}

.nights { width: 100%; margin: 0; font-size: 0.9em; line-height: 1.25 }

.nights :is(th, td) {
  height: auto;
  padding: 0.05em 0.2em;
  border-color: #333437;
  color: inherit;
  font: inherit;
  text-align: center;
}

.nights th { color: var(--pewter); font-style: italic }
.nights th:first-child { text-align: start }

.record h3 {
  display: flex;
  justify-content: space-between;
  padding: 0.15em 0.7em;
  border: 1px solid var(--silver);
  font-size: 1.1em;
  font-variant: small-caps;
}

.rhythm { display: block; width: 100%; margin-block: 0.2em }
.ring-clean { fill: var(--silver) }
.ring-early, .ring-late { fill: #85878b }
.ring-snag { stroke: var(--silver); stroke-width: 2 }
.ring-missed { fill: none; stroke: #85878b }
.ring-ahead { fill: #333437 }

.legend {
  display: flex;
  flex-wrap: wrap;
  justify-content: center;
  gap: 0 1.1em;
  margin: 0;
  padding: 0;
  color: var(--pewter);
  font-size: 0.8em;
}

.legend li { display: flex; align-items: center; gap: 0.2em; margin: 0 }
.legend svg { height: 1.4em }
