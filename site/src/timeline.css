.timeline {
  --thumb: 1.25rem;
  grid-area: timeline;
  display: grid;
  grid-template: "play days date" "play days lands" / 6.75rem minmax(0, 1fr) 10rem;
  gap: 0.25rem 1.25rem;
  align-items: center;
}

button { grid-area: play }
.days { grid-area: days }

.lands {
  grid-area: lands;
  display: flex;
  gap: 0.5rem;
  justify-content: end;
  align-items: center;
  white-space: nowrap;
}

.lands select { width: auto }

.date {
  grid-area: date;
  margin: 0;
  font: italic 1.25rem var(--font-heading);
  text-align: end;
  white-space: nowrap;
}

/* The track has a pale stripe for each day and a dark one for its night. */
input {
  display: block;
  appearance: none;
  width: 100%;
  height: 2rem;
  margin: 0;
  background: repeating-linear-gradient(90deg, #a8825c 0 calc(100% / 21), #353657 0 calc(100% / 14))
    center / calc(100% - var(--thumb)) 0.5rem no-repeat;
  cursor: pointer;
}

input::-webkit-slider-runnable-track { background: none }

input::-webkit-slider-thumb {
  appearance: none;
  border: 0;
  border-image: none;
  width: var(--thumb);
  height: var(--thumb);
  border-radius: 50%;
  background: var(--foreground);
  box-shadow: 0 0 0 3px var(--background);
}

input::-moz-range-thumb {
  width: var(--thumb);
  height: var(--thumb);
  border: 0;
  border-radius: 50%;
  background: var(--foreground);
  box-shadow: 0 0 0 3px var(--background);
}

.numbers {
  display: flex;
  justify-content: space-between;
  color: var(--muted-foreground);
  font-size: 0.75rem;
}

.numbers span {
  width: var(--thumb);
  border-radius: 1rem;
  text-align: center;
}

/* Strokes land on this day. */
.landing {
  color: var(--primary-text);
  box-shadow: inset 0 0 0 1px var(--primary);
}

.today {
  color: var(--foreground);
  font-weight: 700;
}

/* Forced colors drop gradients and shadows, so the slider keeps its own, in the system's colors. */
@media (forced-colors: active) {
  input {
    forced-color-adjust: none;
    --foreground: CanvasText;
    --background: Canvas;
    background-image: linear-gradient(CanvasText, CanvasText);
    outline-color: CanvasText;
  }

  .landing {
    outline: 2px solid;
    outline-offset: -1px;
  }

  /* The browser draws its own arrow, inside the room that's left for the look's. */
  .lands select { padding-inline-end: 0.25rem }
}
