.pass {
  position: relative;
  width: min(88%, 30em);
  overflow: hidden;
  border-radius: 0.9em;
  background: #fbf7ec;
  box-shadow: 0 1.5em 3em #000a;
  color: var(--night);
  font-size: clamp(min(0.8rem, 3.3cqw), 2.1cqw, 1.4rem);
  rotate: -2deg;
}

.airline {
  display: flex;
  align-items: center;
  gap: 0.6em;
  margin: 0;
  padding: 0.8em 1.5em;
  background: var(--sign);
  font-weight: 800;
  letter-spacing: 0.12em;
  text-transform: uppercase;
}

.date {
  margin-inline-start: auto;
  letter-spacing: normal;
}

.pass h2 {
  margin: 0.45em 0.58em 0.3em;
  color: inherit;
  font-size: 2.6em;
  font-weight: 800;
  line-height: 1.1;
}

.best {
  position: absolute;
  top: 4.8em;
  right: 1.5em;
  margin: 0;
  color: #5a607a;
}

.stamp {
  padding: 0.1em 0.5em;
  border: 0.18em solid;
  border-radius: 0.4em;
  color: #c62f3b;
  font-weight: 800;
  text-transform: uppercase;
  rotate: 9deg;
}

dl {
  display: flex;
  justify-content: space-between;
  gap: 1em;
  margin: 0;
  padding: 0 1.5em 1.2em;
  border-bottom: 2px dashed #0e122240;
}

dl div {
  display: block;
}

dt {
  color: #5a607a;
  font-size: 0.8em;
  font-weight: 700;
  text-transform: uppercase;
}

dd {
  margin: 0;
  font-size: 1.8em;
  font-weight: 800;
  white-space: nowrap;
}

dd small {
  color: #5a607a;
  font-size: 0.5em;
}

/* Stripes of two different periods add up to something like a bar code. */
.stub {
  height: 2.6em;
  margin: 1.1em 1.5em;
  background:
    repeating-linear-gradient(90deg, currentColor 0 2px, #0000 0 7px),
    repeating-linear-gradient(90deg, currentColor 0 3px, #0000 0 17px);
}
