.log {
  width: min(30rem, 100% - 1rem);
  max-width: none;
  padding: 1rem 1rem 0;
}

h2 {
  outline: none;
}

.best {
  padding: 0.1em 0.4em;
  border-radius: 4px;
  background: var(--sign);
  color: var(--night);
  font-size: 0.75rem;
}

/* The way out stays in view, however long the list is. */
.actions {
  position: sticky;
  bottom: 0;
  z-index: 2;
  padding-block: 0.75rem;
  background: var(--panel);
}

@media (max-width: 374px) {
  .best {
    display: block;
    width: fit-content;
  }
}
