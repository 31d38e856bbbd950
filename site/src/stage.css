/* layout.css works out --peach-room. */
.stage {
  grid-area: stage;
  position: relative;
  place-self: center;
  width: min(100%, max(var(--peach-room), 18rem));
  aspect-ratio: 1;
  background: radial-gradient(closest-side, #3d2c21 30%, transparent);
}

canvas {
  display: block;
  width: 100%;
  border-radius: 1.5rem;
  cursor: crosshair;
  touch-action: none;
}

svg {
  position: absolute;
  inset: 0;
  width: 100%;
  fill: none;
  pointer-events: none;
}

polyline {
  stroke: #fff4;
  stroke-linecap: round;
  stroke-linejoin: round;
}

circle {
  stroke: #fffc;
  stroke-width: 0.8;
  filter: drop-shadow(0 0 0.6px black);
}

.hint {
  position: absolute;
  inset: 50% 0 auto;
  width: fit-content;
  margin: 0 auto;
  padding: 0.45rem 1.1rem;
  border-radius: 2rem;
  background: #2b120ab8;
  font: italic 1.15rem var(--font-heading);
  pointer-events: none;
}
