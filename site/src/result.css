.points {
  font-size: 1.15rem;
}

.own {
  color: var(--sign);
}

.drift {
  font-size: 0.75rem;
}

.trap {
  padding-inline-start: 0.625rem;
  border-inline-start: 3px solid var(--sign);
}
