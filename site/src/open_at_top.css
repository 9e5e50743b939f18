.runway {
  position: absolute;
  top: 0;
  width: 1px;
  height: 20000px;
}
