.prompt {
  color: var(--sign);
  font-weight: 600;
}

/* The picks lie on top of four empty places, and fill them from the first. */
.podium {
  --place-height: 2.5rem;
  display: grid;
}

.places,
.picks {
  grid-area: 1 / 1;
  display: grid;
  grid-auto-rows: var(--place-height);
  align-content: start;
  gap: 0.375rem;
}

.places span {
  display: flex;
  align-items: center;
  padding-inline: 0.75rem;
  border: 1px dashed #ffffff30;
  border-radius: var(--radius);
  color: var(--quiet);
  font-weight: 700;
}

.picks {
  margin: 0 0 0 3.25rem;
  padding: 0;
}

.picks :global(li) {
  min-height: 0;
  margin: 0;
  padding-block: 0;
  align-items: center;
  border-radius: var(--radius);
  background: var(--raised);
}

/* This also tells a phone that a row takes touches. Else it gives one that's near a button to that. */
.picks:not(.locked) :global(li):active {
  background: var(--accent);
}

.locked li {
  display: flex;
  padding-inline: 0.75rem;
}

@media (max-width: 599px) {
  .podium {
    --place-height: 2.25rem;
  }

  /* What to do comes straight after the picture, where it shows without scrolling. */
  h2,
  .prompt {
    order: -1;
  }
}
