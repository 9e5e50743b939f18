/* Neither of these takes up any room, so nothing shifts as the sign comes and goes. */
.more {
  position: sticky;
  bottom: 0;
  z-index: 1;
  display: flex;
  align-items: center;
  justify-content: center;
  gap: 0.25rem;
  height: var(--more-height);
  margin: calc(-1 * (var(--side-gap) + var(--more-height))) 0 0;
  background: var(--panel);
  color: var(--sign);
  font-size: 0.8125rem;
  font-weight: 700;
  visibility: hidden;
}

.shown {
  visibility: visible;
}

.column-end {
  margin-top: calc(-1 * var(--side-gap));
}
