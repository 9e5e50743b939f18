.toolbar {
  display: flex;
  align-items: center;
  margin-inline-start: 0.75rem;
}

.way {
  margin-inline-end: 0.25rem;
  border: 1px solid var(--sign);
  color: var(--sign);
  font-weight: 700;
  white-space: nowrap;
}

@media (max-width: 599px) {
  .toolbar {
    margin-inline-start: 0;
  }

  .way {
    margin-inline-end: 0;
    padding-inline: 0.5rem;
  }
}

/* On a touch screen, three full-size icons would crowd out the title. */
@media (max-width: 374px) {
  .icon {
    width: 2rem;
    min-width: 0;
  }
}
