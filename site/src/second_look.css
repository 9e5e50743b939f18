/* How this panel is arranged in each window is in layout.css. */

.dial strong {
  color: var(--sign);
}

.dial input {
  width: 100%;
}

.presets {
  display: flex;
}

.presets button {
  flex: 1;
}

ul {
  display: grid;
  gap: 0.375rem;
  margin: 0;
  padding: 0;
  list-style: none;
}

li {
  display: grid;
  grid-template-columns: 4.75rem 1fr 2.75rem;
  align-items: center;
  gap: 0.5rem;
  margin: 0;
}

.gauge {
  position: relative;
  height: 0.75rem;
  border-radius: 4px;
  background: var(--raised);
}

.fill {
  position: absolute;
  inset: 0 auto 0 0;
  border-radius: 4px;
}

.notch {
  position: absolute;
  inset-block: -4px;
  width: 3px;
  margin-left: -1.5px;
  background: #fff;
  box-shadow: 0 0 0 1px var(--panel);
}

.seeming {
  color: var(--quiet);
  font-variant-numeric: tabular-nums;
  text-align: end;
}

.leading .seeming {
  color: var(--sign);
  font-weight: 700;
}

@media (forced-colors: active) {
  .gauge {
    forced-color-adjust: none;
    background: none;
    box-shadow: inset 0 0 0 1px GrayText;
  }

  /* Her shirt's color, which is set on the element, may be the theme's own background. */
  .fill {
    background: Highlight !important;
  }

  .notch {
    background: CanvasText;
    box-shadow: 0 0 0 1px Canvas;
  }
}
