.portrait {
  display: inline-flex;
  align-items: center;
  gap: 0.5em;
  font-weight: 700;
  vertical-align: middle;
}

canvas {
  width: 2em;
  height: 2em;
  border-radius: 50%;
}
