.points {
  font-size: 1.15rem;
}

.right {
  color: var(--right);
}

.wrong {
  color: var(--wrong);
}

.own {
  color: var(--sign);
}

.drift {
  font-size: 0.75rem;
}

.trap {
  padding-inline-start: 0.625rem;
  border-inline-start: 3px solid var(--sign);
}
