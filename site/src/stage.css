.stage {
  grid-area: stage;
  position: relative;
  place-self: center;
  width: min(100%, max(100dvh - 7rem, 18rem));
  aspect-ratio: 1;
  background: radial-gradient(closest-side, #3d2c21 30%, transparent);
}

canvas {
  display: block;
  width: 100%;
  cursor: crosshair;
  touch-action: none;
}
