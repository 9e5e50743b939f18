.help {
  width: min(38rem, 100% - 1rem);
  max-width: none;
}

h2 {
  outline: none;
}

.help p {
  color: inherit;
}

strong {
  color: var(--sign);
}

.keys {
  display: block;
  columns: 2;
  column-gap: 2rem;
}
