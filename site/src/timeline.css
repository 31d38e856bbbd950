.timeline {
  --thumb: 1.25rem;
  grid-area: timeline;
  display: grid;
  grid-template: "play days date" / 6.75rem minmax(0, 1fr) 9.5rem;
  gap: 0.5rem 1.25rem;
  align-items: center;
}

.days { grid-area: days }

.date {
  grid-area: date;
  margin: 0;
  font: italic 1.25rem var(--font-heading);
  text-align: end;
  white-space: nowrap;
}

/* The track has a pale stripe for each day and a dark one for its night. */
input {
  display: block;
  appearance: none;
  width: 100%;
  height: 2rem;
  margin: 0;
  background: repeating-linear-gradient(90deg, #a8825c 0 calc(100% / 21), #353657 0 calc(100% / 14))
    center / calc(100% - var(--thumb)) 0.5rem no-repeat;
  cursor: pointer;
}

input::-webkit-slider-runnable-track { background: none }

input::-webkit-slider-thumb {
  appearance: none;
  border: 0;
  border-image: none;
  width: var(--thumb);
  height: var(--thumb);
  border-radius: 50%;
  background: var(--foreground);
  box-shadow: 0 0 0 3px var(--background);
}

input::-moz-range-thumb {
  width: var(--thumb);
  height: var(--thumb);
  border: 0;
  border-radius: 50%;
  background: var(--foreground);
  box-shadow: 0 0 0 3px var(--background);
}

.numbers {
  display: flex;
  justify-content: space-between;
  color: var(--muted-foreground);
  font-size: 0.75rem;
}

.numbers span {
  width: var(--thumb);
  text-align: center;
}

.today {
  color: var(--foreground);
  font-weight: 700;
}

@media (width <= 60rem) {
  .timeline { grid-template: "days days" "play date" / 6.75rem minmax(0, 1fr) }
}
