.hall {
  position: relative;
  container-type: inline-size;

  /* In a short window, the picture shrinks until all of it fits below the header. */
  width: min(100%, var(--hall-height) * var(--aspect));
  margin-inline: auto;
  overflow: hidden;
  border-radius: 14px;
  box-shadow: 0 0 0 1px #ffffff1c;
}

canvas {
  display: block;
  width: 100%;
  height: auto;
}

/* hall.stet sets the measurements, in the picture's units, from paint/measures.stet. The last button
   is the tallest, since no child's head rises into it. */
.lanes {
  --unit: calc(100cqw / var(--aspect) / var(--picture-height));
  position: absolute;
  inset: calc(var(--above-buttons) * var(--unit)) 0 calc(var(--below-buttons) * var(--unit));
  display: grid;
  grid-template-rows: repeat(3, calc(var(--button-height) * var(--unit))) minmax(0, 1fr);
  isolation: isolate;
}

.lane {
  position: relative;
  width: 100%;
  height: 100%;
  border-radius: 0;
  outline-offset: -3px;
  touch-action: manipulation;
}

@media (hover: hover) {
  .lane:enabled:hover {
    background: #ffffff14;
  }
}

/* A name tag sits on the side panel, so that it never covers a child or a belt. */
.tag {
  position: absolute;
  top: calc(var(--above-tag) * var(--unit));
  left: 0.5rem;

  /* Where it overhangs the next lane's button, a tap is still for the child whom it names. */
  z-index: 1;
  height: max(var(--tag-height) * var(--unit), 1em);
  display: flex;
  align-items: center;
  gap: 0.45em;
  padding-inline: 0.55em;
  border-radius: 6px;
  background: var(--night);
  color: #fff;
  font-size: clamp(0.75rem, 1.65cqw, 1.2rem);
  font-weight: 700;
  line-height: 1;
}

/* In a picture this small, a full-size tag would cover the head of the child below. */
@container (max-width: 16rem) {
  .tag,
  .tag small {
    font-size: 0.625rem;
  }
}

.swatch {
  width: 0.75em;
  height: 0.75em;
  border-radius: 50%;
}

.place {
  color: var(--sign);
}

/* Unlike a shadow, this ring can be tapped. */
.lane[aria-pressed="true"] .tag::after {
  content: "";
  position: absolute;
  inset: -2px;
  border: 2px solid var(--sign);
  border-radius: 8px;
}

.lane:disabled {
  opacity: 1;
  cursor: default;
}

.call {
  position: absolute;
  inset: 8.5% 0 auto;
  text-align: center;
  pointer-events: none;
}

.call > * {
  padding: 0.2em 0.8em;
  border-radius: 10px;
  font-size: clamp(1.1rem, 3.6cqw, 2.5rem);
  font-weight: 800;
  line-height: 1.25;
}

.call span {
  display: inline-block;
  background: var(--night);
  color: var(--sign);
}

.call button {
  min-height: 2.625rem;
  box-shadow: 0 0 0 3px var(--night);
  pointer-events: auto;
}

.call .go {
  background: var(--sign);
  color: var(--night);
}

.gate {
  position: absolute;
  inset: 0;
  display: grid;
  place-items: center;
  background: #0e122299;
}

/* The lanes lie over the picture, whose colors are never forced. The look would frame and fill them. */
@media (forced-colors: active) {
  .lane {
    forced-color-adjust: none;
    border: none;
    background: none;
  }
}
