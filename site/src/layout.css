/* Which window gets which layout. No window matches two of the first three rows.

   Window                                     Replay          Other stages
   Wide: from 900 across                      side by side    side by side
   Sideways: 600 to 899 across, to 500 high   side by side    side by side
   Small and sideways: narrower, to 500 high  side by side    stacked
   Any other                                  stacked         stacked

   Replay's panel has its slider first, unless the window is wide and over 500 high. */

/* Any other. The picture leaves room for the buttons under it, unless it would get tiny, and in
   Replay for the slider and its presets too. Beside the panels, it only has to clear the header. */
main {
  --beside-panels: calc(100svh - 6rem);
  --hall-height: max(100svh - 11.5rem, min(100svh - 6rem, 14rem));
  display: grid;
  grid-template-columns: minmax(0, 1fr);
  gap: 0.625rem;
  align-items: start;
  padding: 0;
}

.replaying {
  --hall-height: max(100svh - 19rem, 10rem);
}

/* Wide. */
@media (width > 899px) {
  main,
  .replaying {
    --hall-height: var(--beside-panels);
    grid-template-columns: minmax(0, 1fr) 23.5rem;
    gap: 1rem;
  }
}

/* Sideways. The picture stays in view while the panels scroll beside it. */
@media (600px <= width <= 899px) and (height <= 500px) {
  main,
  .replaying {
    --hall-height: var(--beside-panels);
    grid-template-columns: minmax(0, 1fr) 21rem;
  }

  main > :global(.hall) {
    position: sticky;
    top: 0.5rem;
  }
}

/* Small and sideways. Only Replay gives up that much of the picture's width. */
@media (width <= 599px) and (height <= 500px) and (orientation: landscape) {
  .replaying {
    --hall-height: var(--beside-panels);
    grid-template-columns: minmax(0, 1fr) 18.5rem;
  }
}

/* The slider and its presets come first, where they show without scrolling. */
@media (width <= 899px), (height <= 500px) {
  main :global(.second-look) {
    padding-top: 0.75rem;
  }

  main :global(.dial),
  main :global(.presets) {
    order: -1;
  }

  /* If these words wrapped as the figure grew, the slider would move from under the finger. */
  main :global(.dial) {
    gap: 0.25rem;
    font-size: 0.875rem;
  }

  /* The lowest windows need every pixel. */
  @media (height <= 319px) {
    main :global(.second-look) {
      --fade-height: 0.5rem;
      padding-top: 0.375rem;
    }
  }
}
