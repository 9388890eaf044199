/* These lie over the frames that picture/screen.stet and picture/shot.stet lay out. */
.lane {
  /* These are `Shot.boat_x` and `Shot.waterline`. The water is the lowest 45% of a frame, and the
     boat sits 34% of the way up it. */
  --boat-x: min(54vw, 100vw - 440 * var(--unit));
  --waterline: 15.3%;

  /* Where the sky is clear of the plaque, Pause and Sound. reminder.css hangs its caption there. */
  --below-plaque: max(20%, 2.6em);

  position: absolute;
  inset-inline: 0;
  height: calc(50% - 24 * var(--unit));
  font-size: max(20 * var(--unit), 13px);
  pointer-events: none;
}

.lane-naga { top: 0 }
.lane-hamsa { bottom: 0 }

p {
  position: absolute;
  margin: 0;
  line-height: 1.3;
}

.plaque {
  position: absolute;
  top: 0.6em;
  left: calc(44 * var(--unit));
  display: flex;
  flex-wrap: wrap;
  align-items: start;
  gap: 2px;
}

/* This leaves room for Pause and Sound, at the size that they are for a finger. */
.lane-naga .plaque { max-width: calc(100% - 88 * var(--unit) - 100px) }

.plaque p {
  position: static;
  padding: 0.15em 0.7em;
  border: 1px solid;
}

.standing { display: flex; gap: inherit }
.night { background: var(--soot); font-style: italic }
.lanterns { font-weight: bold }
.lanterns span { font-weight: normal }

.lanterns svg {
  display: inline;
  height: 1.15em;
  margin-right: 0.25em;
  fill: currentcolor;
  vertical-align: -0.2em;
}

.nameplate strong {
  margin-right: 0.4em;
  font-variant: small-caps;
  letter-spacing: 0.06em;
}

.feedback {
  right: calc(100% - var(--boat-x) + 22 * var(--unit));
  bottom: calc(var(--waterline) + 28 * var(--unit));
  padding: 0 0.45em;
  background: rgb(11 11 12 / 80%);
  font-size: 1.3em;
  font-style: italic;
  font-weight: bold;
}

/* This stands over the pennant that picture/pennant.stet draws, far above the rings. */
.turn-call {
  right: calc(100% - var(--boat-x) - 166 * var(--unit));
  bottom: calc(var(--waterline) + 150 * var(--unit));
  padding: 0 0.5em;
  border: 1px solid var(--soot);
  background: var(--silver);
  color: var(--soot);
  font-style: italic;
  font-weight: bold;
}

.advice {
  top: 34%;
  left: 50%;
  translate: -50% -50%;
  width: max-content;
  max-width: 88%;
  padding: 0.45em 1em;
  border: 3px double;
  background: var(--soot);
  font-size: 1.2em;
  text-align: center;
}

/* The numbered circle of a film's leader. */
.countdown {
  top: 50%;
  left: 50%;
  translate: -50% -50%;
  width: 1.35em;
  border: 0.09em double;
  border-radius: 50%;
  background: var(--soot);
  font-size: max(60 * var(--unit), 36px);
  font-weight: bold;
  line-height: 1.17em;
  text-align: center;
  pointer-events: none;
}

/* A narrow window has two short rows, with the advice below them. */
@media (max-width: 559px), (orientation: portrait) {
  .plaque p { padding: 0 0.3em; line-height: 1.25 }
  .plaque .nameplate { width: 8.9em; padding-block: 2px }
  .nameplate strong { display: block; margin: 0 }
  .standing { flex-direction: column }
  .lanterns span { font-size: 0 }

  /* Pause and Sound reach a little lower than the two rows. */
  .lane { --below-plaque: max(25%, 12 * var(--unit) + 45px) }
}

@media (max-width: 319px) {
  .standing { flex-direction: row }
  .lane { --below-plaque: max(25%, 70px) }
}

/* There's no room over the pennant here, but going out there's no ring under a boat. */
@media (max-height: 319px) {
  .turn-call { right: auto; bottom: 0; left: calc(var(--boat-x) + 44 * var(--unit)) }
}

@media (orientation: portrait) {
  .advice { top: max(34%, 6em) }
  .countdown { left: 68% }
}

/* These keep clear of an upright phone's large close-up, which picture/hyacinths.stet places. */
@media (max-aspect-ratio: 3 / 4) {
  .countdown { top: calc(50% + 24 * var(--unit) + 7px); left: 33%; translate: -50% -100% }
  .lane-hamsa .plaque { max-width: calc(530 * var(--unit)) }
  .lane-hamsa .advice { top: max(34%, 124 * var(--unit) + 2.2em) }
}
