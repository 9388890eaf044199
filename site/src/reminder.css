/*
 * The reminder hangs in the sky, below the plaque, and above the pennant and the crowd. It's
 * centered and in full, except in a low window or a narrow one. No window is both.
 *
 *   Window   Height        Width         Place      Wording   Box     Letters
 *   low      up to 399     from 560      to a side  full      usual   usual
 *                          360 to 559    to a side  short     slim    usual
 *                          up to 359     to a side  short     slim    small
 *   narrow   from 454      up to 319     centered   full      usual   small
 *            400 to 453    up to 319     centered   short     usual   small
 */
.reminder {
  position: absolute;
  top: var(--below-plaque);
  left: 50%;
  translate: -50%;
  margin: 0;
  padding: 0.15em 0.5em;
  border: 1px solid;
  background: var(--soot);
  line-height: 1.3;
  white-space: nowrap;
}

.in-short { display: none }

/* A low window has too little sky, so the reminder stops short of a climbing pennant. */
@media (height <= 399px) {
  .reminder {
    right: calc(100% - var(--boat-x) - 100 * var(--unit));
    left: auto;
    translate: none;
  }

  /* It has to fit between the plaque's two rows and the feedback, and miss a thumb's label. */
  @media (width <= 559px) {
    .reminder { padding: 0 0.3em 2px; border: 0 }
    .in-full { display: none }
    .in-short { display: inline }
  }

  /* Any larger or looser, and even the short wording would reach that label. */
  @media (width <= 359px) {
    .reminder { padding-inline: 0.15em; font-size: 12px }
    .reminder kbd { padding-inline: 0.15em }
  }
}

/* In a narrow window, the usual letters would run off the screen. */
@media (height > 399px) and (width <= 319px) {
  .reminder { padding-inline: 0.15em; font-size: 12px }
  .reminder kbd { padding-inline: 0.15em }

  /* The full wording would reach a thumb's label. */
  @media (height <= 453px) {
    .in-full { display: none }
    .in-short { display: inline }
  }
}
