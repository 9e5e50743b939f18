.meter {
  gap: 0.5rem;
}

.meter h2 {
  font-size: 0.95rem;
}

.range {
  white-space: nowrap;
}

.chances {
  display: grid;
  grid-template: 2.75rem auto / repeat(31, minmax(0, 1fr));
  gap: 0.25rem 2px;
  color: var(--quiet);
}

.bar {
  position: relative;
}

.bar::before {
  content: "";
  position: absolute;
  inset: auto 0 0;
  height: max(2px, var(--height));
  border-radius: 2px 2px 0 0;
  background: #566190;
}

.likely::before {
  background: var(--sign);
}

.exact::after {
  content: "";
  position: absolute;
  inset: 0 calc(50% - 1px) -3px;
  background: var(--right);
}

.chances small {
  grid-row: 2;
  font-size: 0.75rem;
  text-align: center;
  white-space: nowrap;
}

.chances .none {
  grid-column: 1 / 5;
  text-align: start;
}

.half {
  grid-column: 8 / 15;
}

.all {
  grid-column: 16 / 27;
  color: var(--right);
}

.chances .over {
  grid-column: 27 / 32;
  text-align: end;
}

@media (prefers-reduced-motion: no-preference) {
  .bar::before {
    transition: height 0.7s, background 0.7s;
  }
}

@media (forced-colors: active) {
  .bar {
    forced-color-adjust: none;
  }

  .bar::before {
    background: GrayText;
  }

  .likely::before {
    background: Highlight;
  }

  .exact::after {
    background: CanvasText;
    box-shadow: 0 0 0 1px Canvas;
  }
}
