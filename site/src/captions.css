/* These lie over the frames that picture/screen.stet and picture/shot.stet lay out. */
.lane {
  --boat-x: min(54vw, 100vw - 440 * var(--unit));

  position: absolute;
  inset-inline: 0;
  height: calc(50% - 24 * var(--unit));
  font-size: max(20 * var(--unit), 13px);
  pointer-events: none;
}

.lane-naga { top: 0 }
.lane-hamsa { bottom: 0 }

p {
  position: absolute;
  margin: 0;
  line-height: 1.3;
}

.plaque {
  position: absolute;
  top: 0.6em;
  left: calc(44 * var(--unit));
  display: flex;
  flex-wrap: wrap;
  align-items: start;
  gap: 2px;
}

/* This leaves room for Pause and Sound, at the size that they are for a finger. */
.lane-naga .plaque { max-width: calc(100% - 88 * var(--unit) - 100px) }

.plaque p {
  position: static;
  padding: 0.15em 0.7em;
  border: 1px solid;
}

.standing { display: flex; gap: inherit }
.night { background: var(--soot); font-style: italic }
.lanterns { font-weight: bold }
.lanterns span { font-weight: normal }

.lanterns svg {
  display: inline;
  height: 1.15em;
  margin-right: 0.25em;
  fill: currentcolor;
  vertical-align: -0.2em;
}

.nameplate strong {
  margin-right: 0.4em;
  font-variant: small-caps;
  letter-spacing: 0.06em;
}

.feedback {
  right: calc(100% - var(--boat-x) + 22 * var(--unit));
  bottom: calc(15.3% + 28 * var(--unit));
  padding: 0 0.45em;
  background: rgb(11 11 12 / 80%);
  font-size: 1.3em;
  font-style: italic;
  font-weight: bold;
}

/* This stands over the pennant that picture/pennant.stet draws, far above the rings. */
.turn-call {
  right: calc(100% - var(--boat-x) - 166 * var(--unit));
  bottom: calc(15.3% + 150 * var(--unit));
  padding: 0 0.5em;
  border: 1px solid var(--soot);
  background: var(--silver);
  color: var(--soot);
  font-style: italic;
  font-weight: bold;
}

.advice {
  top: 34%;
  left: 50%;
  translate: -50% -50%;
  width: max-content;
  max-width: 88%;
  padding: 0.45em 1em;
  border: 3px double;
  background: var(--soot);
  font-size: 1.2em;
  text-align: center;
}

/* This hangs in the sky, below the plaque, and above the pennant and the crowd. */
.reminder {
  top: max(20%, 2.6em);
  left: 50%;
  translate: -50%;
  padding: 0.15em 0.5em;
  border: 1px solid;
  background: var(--soot);
  white-space: nowrap;
}

.in-short { display: none }

/* The numbered circle of a film's leader. */
.countdown {
  top: 50%;
  left: 50%;
  translate: -50% -50%;
  width: 1.35em;
  border: 0.09em double;
  border-radius: 50%;
  background: var(--soot);
  font-size: max(60 * var(--unit), 36px);
  font-weight: bold;
  line-height: 1.17em;
  text-align: center;
  pointer-events: none;
}

/* A narrow window has two short rows, with the advice below them. */
@media (max-width: 559px), (orientation: portrait) {
  .plaque p { padding: 0 0.3em; line-height: 1.25 }
  .plaque .nameplate { width: 8.9em; padding-block: 2px }
  .nameplate strong { display: block; margin: 0 }
  .standing { flex-direction: column }
  .lanterns span { font-size: 0 }

  /* Pause and Sound reach a little lower than the two rows. */
  .reminder { top: max(25%, 12 * var(--unit) + 45px) }
}

@media (max-width: 319px) {
  .standing { flex-direction: row }
  .reminder { top: max(25%, 70px) }
}

/* The sky is too low here, so the reminder stops short of a climbing pennant. */
@media (max-height: 399px) {
  .reminder {
    right: calc(100% - var(--boat-x) - 100 * var(--unit));
    left: auto;
    translate: none;
  }
}

/* It has to be slim, to fit between the two rows and a stroke's word. */
@media (max-width: 559px) and (max-height: 399px) {
  .reminder { padding: 0 0.3em 2px; border: 0 }
}

/* The full wording would reach a thumb's label, or run off the screen. */
@media (max-width: 559px) and (max-height: 399px), (max-width: 319px) and (max-height: 453px) {
  .in-full { display: none }
  .in-short { display: inline }
}

/* Any larger or looser, and even the short one would reach that label. */
@media (max-width: 359px) and (max-height: 399px), (max-width: 319px) {
  .reminder { padding-inline: 0.15em; font-size: 12px }
  .reminder kbd { padding-inline: 0.15em }
}

/* There's no room over the pennant here, but going out there's no ring under a boat. */
@media (max-height: 319px) {
  .turn-call { right: auto; bottom: 0; left: calc(var(--boat-x) + 44 * var(--unit)) }
}

@media (orientation: portrait) {
  .advice { top: max(34%, 6em) }
  .countdown { left: 68% }
}

/* These keep clear of an upright phone's large close-up, which picture/hyacinths.stet places. */
@media (max-aspect-ratio: 3 / 4) {
  .countdown { top: calc(50% + 24 * var(--unit) + 7px); left: 33%; translate: -50% -100% }
  .lane-hamsa .plaque { max-width: calc(530 * var(--unit)) }
  .lane-hamsa .advice { top: max(34%, 124 * var(--unit) + 2.2em) }
}
