.progress {
  display: flex;
  align-items: center;
  justify-content: space-between;
  gap: 0.75rem;
}

ol {
  display: flex;
  gap: 0.25rem;
  min-width: 0;
  margin: 0;
  padding: 0;
  list-style: none;
}

li {
  display: grid;
  place-items: center;
  width: 1.625rem;
  height: 1.625rem;
  margin: 0;
  border-radius: 6px;
  background: var(--raised);
  color: var(--quiet);
  font-size: 0.8125rem;
  font-weight: 700;
}

li[aria-current] {
  outline: 2px solid var(--sign);
  outline-offset: -2px;
  color: var(--sign);
}

.perfect,
.spotted,
.missed {
  color: var(--night);
}

.perfect {
  background: var(--sign);
}

.spotted {
  background: var(--right);
}

.missed {
  background: var(--wrong);
}

.score {
  min-width: 5.25rem;
  margin: 0;
  color: var(--quiet);
  text-align: end;
  white-space: nowrap;
}

.score strong {
  color: #fff;
  font-size: 1.15rem;
}
