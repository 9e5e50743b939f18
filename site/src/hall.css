.hall {
  position: relative;
  overflow: hidden;
  border-radius: 14px;
  box-shadow: 0 0 0 1px #ffffff1c, 0 18px 50px #0007;
}

canvas {
  display: block;
  width: 100%;
  height: auto;
}
