figure {
  margin: 0 0 0.75rem;
}

figcaption {
  color: inherit;
  font-size: 0.875rem;
  font-weight: 700;
}

svg {
  display: block;
  width: 100%;
  height: auto;
}

text {
  fill: var(--quiet);
  font-size: 11px;
}

circle {
  fill: var(--sign);
}

polyline,
.range {
  fill: none;
  stroke: #8793c4;
  stroke-linecap: round;
}

.range {
  stroke-width: 2;
}

.grid {
  stroke: var(--border);
}

.exact {
  stroke: var(--right);
}

@media (forced-colors: active) {
  text,
  circle {
    fill: CanvasText;
  }

  polyline,
  .range {
    stroke: CanvasText;
  }

  .grid {
    stroke: GrayText;
  }

  .exact {
    stroke: Highlight;
    stroke-width: 2;
  }
}
