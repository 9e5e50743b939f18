.terminal {
  /* The picture is as large as it can be without pushing its foot off the screen. */
  --hall-height: calc(100svh - 6rem);
  max-width: max(60rem, (100dvh - 6rem) * var(--widest-aspect) + 27rem);
  margin-inline: auto;
  padding: 0 1.25rem 1.25rem;
  background: none;
}

header {
  display: flex;
  flex-wrap: wrap;
  align-items: center;
  gap: 0.25rem;
  min-height: 4rem;
}

hgroup {
  flex: 1;
  gap: 0;
  line-height: 1.1;
}

h1 {
  margin: 0;
  font-size: clamp(1.05rem, 4.4vw, 1.6rem);
  font-weight: 800;
  letter-spacing: -0.02em;
  line-height: inherit;
  white-space: nowrap;
}

.flight {
  margin: 0;
  color: var(--sign);
  font-size: 0.875rem;
  font-weight: 700;
}

time {
  white-space: nowrap;
}

h1 em {
  color: var(--sign);
}

main {
  display: grid;
  grid-template-columns: minmax(0, 1fr) 23.5rem;
  gap: 1rem;
  align-items: start;
  padding: 0;
}

.side {
  --side-gap: 1rem;
  display: flex;
  flex-direction: column;
  gap: var(--side-gap);
}

@media (max-width: 899px) {
  main {
    grid-template-columns: minmax(0, 1fr);
    gap: 0.625rem;

    /* The panel is under the picture, which leaves room for its buttons unless it would get tiny. */
    --hall-height: max(100svh - 11.5rem, min(100svh - 6rem, 14rem));
  }

  /* A replay needs room for its slider and presets too. */
  .replaying {
    --hall-height: max(100svh - 19rem, 10rem);
  }
}

/* On a phone that's on its side, the picture stays in view while the panels scroll beside it. */
@media (min-width: 600px) and (max-width: 899px) and (max-height: 500px) {
  main,
  .replaying {
    --hall-height: inherit;
    grid-template-columns: minmax(0, 1fr) 21rem;
  }

  main > :global(.hall) {
    position: sticky;
    top: 0.5rem;
  }
}

/* On the smallest phones, only a replay gives up that much of the picture's width. */
@media (max-width: 599px) and (max-height: 500px) and (orientation: landscape) {
  .replaying {
    --hall-height: inherit;
    grid-template-columns: minmax(0, 1fr) 18.5rem;
  }
}

/* The strip of races gets a row of its own. */
@media (max-width: 959px) {
  header {
    padding-block: 0.375rem 0.5rem;
  }

  h1 {
    font-size: 1.05rem;
  }

  .trip {
    order: 1;
    width: 100%;
  }
}

@media (max-width: 599px) {
  .terminal {
    padding-inline: 0.5rem;
  }
}

/* Beside the buttons there's room for two short lines. On a flight, they say which one it is. */
@media (max-width: 459px) {
  h1 {
    font-size: 0.875rem;
    white-space: normal;
  }

  h1:has(+ .flight) {
    position: absolute;
    clip-path: inset(50%);
  }
}
