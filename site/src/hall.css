.hall {
  position: relative;
  container-type: inline-size;

  /* In a short window, the picture shrinks until all of it fits below the header. */
  width: min(100%, var(--hall-height) * var(--aspect));
  margin-inline: auto;
  overflow: hidden;
  border-radius: 14px;
  box-shadow: 0 0 0 1px #ffffff1c;
}

canvas {
  display: block;
  width: 100%;
  height: auto;
}

/* These cover the four lanes, which run from 140 to 564 of the picture's 640 units. */
.lanes {
  position: absolute;
  inset: calc(100% * 140 / 640) 0 calc(100% * 76 / 640);
  display: grid;
  grid-template-rows: repeat(4, minmax(0, 1fr));
}

.lane {
  position: relative;
  width: 100%;
  height: 100%;
  border-radius: 0;
  outline-offset: -3px;
  touch-action: manipulation;
}

@media (hover: hover) {
  .lane:enabled:hover {
    background: #ffffff14;
  }
}

/* A name tag sits on the side panel, so that it never covers a child or a belt. */
.tag {
  position: absolute;
  top: calc(100% * 58 / 106);
  left: 0.5rem;
  height: max(100% * 28 / 106, 1em);
  display: flex;
  align-items: center;
  gap: 0.45em;
  padding-inline: 0.55em;
  border-radius: 6px;
  background: var(--night);
  color: #fff;
  font-size: clamp(0.75rem, 1.65cqw, 1.2rem);
  font-weight: 700;
  line-height: 1;
}

/* In a picture this small, a full-size tag would cover the head of the child below. */
@container (max-width: 16rem) {
  .tag {
    font-size: 0.625rem;
  }
}

.swatch {
  width: 0.75em;
  height: 0.75em;
  border-radius: 50%;
}

.place {
  color: var(--sign);
}

.lane[aria-pressed="true"] .tag {
  box-shadow: 0 0 0 2px var(--sign);
}

.lane:disabled {
  opacity: 1;
  cursor: default;
}

.call {
  position: absolute;
  inset: 8.5% 0 auto;
  text-align: center;
  pointer-events: none;
}

.call > * {
  padding: 0.2em 0.8em;
  border-radius: 10px;
  font-size: clamp(1.1rem, 3.6cqw, 2.5rem);
  font-weight: 800;
  line-height: 1.25;
}

.call span {
  display: inline-block;
  background: var(--night);
  color: var(--sign);
}

.call button {
  min-height: 2.625rem;
  box-shadow: 0 0 0 3px var(--night);
  pointer-events: auto;
}

.call .go {
  background: var(--sign);
  color: var(--night);
}

.gate {
  position: absolute;
  inset: 0;
  display: grid;
  place-items: center;
  background: #0e122299;
}
