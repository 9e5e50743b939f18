.terminal {
  max-width: max(60rem, (100dvh - 6rem) * var(--widest-aspect) + 27rem);
  margin-inline: auto;
  padding: 0 1.25rem 1.25rem;
  background: none;
}

header {
  display: flex;
  flex-wrap: wrap;
  align-items: center;
  gap: 0.25rem;
  min-height: 4rem;
}

hgroup {
  flex: 1;
  gap: 0;
  line-height: 1.1;
}

h1 {
  margin: 0;
  font-size: clamp(1.05rem, 4.4vw, 1.6rem);
  font-weight: 800;
  letter-spacing: -0.02em;
  line-height: inherit;
  white-space: nowrap;
}

.flight {
  margin: 0;
  color: var(--sign);
  font-size: 0.875rem;
  font-weight: 700;
}

time {
  white-space: nowrap;
}

h1 em {
  color: var(--sign);
}

.side {
  --side-gap: 1rem;
  display: flex;
  flex-direction: column;
  gap: var(--side-gap);
}

/* The strip of races gets a row of its own. */
@media (max-width: 959px) {
  header {
    padding-block: 0.375rem 0.5rem;
  }

  h1 {
    font-size: 1.05rem;
  }

  .trip {
    order: 1;
    width: 100%;
  }
}

@media (max-width: 599px) {
  .terminal {
    padding-inline: 0.5rem;
  }
}

/* Beside the buttons there's room for two short lines. On a flight, they say which one it is. */
@media (max-width: 459px) {
  h1 {
    font-size: 0.875rem;
    white-space: normal;
  }

  h1:has(+ .flight) {
    position: absolute;
    clip-path: inset(50%);
  }
}
