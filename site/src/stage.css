.stage {
  position: relative;
  width: min(100%, 100dvh);
  aspect-ratio: 1;
}

canvas {
  display: block;
  width: 100%;
  cursor: crosshair;
  touch-action: none;
}
