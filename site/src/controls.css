.pads {
  position: absolute;
  inset: 0;
  display: flex;
}

.pad { flex: 1 }
.pad span { display: none }

/* The labels sit on the lower lane's bank, where a thumb won't hide any rings. */
@media (pointer: coarse) {
  .pad span {
    position: absolute;
    top: max(65%, 50% + 24 * var(--unit) + 33px);
    display: grid;
    place-items: center;
    width: 56px;
    height: 56px;
    border: 4px double;
    border-radius: 50%;
    font-size: 26px;
    font-weight: bold;
  }
}

@media (orientation: portrait) {
  .pad span { top: 74% }
}

/* Here there's only just room between the lower nameplate and the rings. */
@media (pointer: coarse) and (orientation: landscape)
  and (max-width: 559px) and (max-height: 399px) {
  .pad span { top: calc(50% + 24 * var(--unit) + 48px); width: 32px; height: 32px; font-size: 16px }
}

.pad-naga span { left: 20px }
.pad-hamsa span { right: 20px }
.pad:active span { scale: 0.9 }

.tools {
  position: absolute;
  top: calc(12 * var(--unit));
  right: calc(44 * var(--unit));
  display: flex;
  gap: 8px;
  touch-action: none;
}

.tools button { border: 1px solid var(--pewter); background: var(--soot) }
.intermission { padding: 0; border: 0 }
