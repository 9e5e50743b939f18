.toolbar {
  display: flex;
  margin-inline-start: 0.75rem;
}
