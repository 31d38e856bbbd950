.brushes {
  grid-area: brushes;
  display: grid;
  gap: 0.5rem;
  align-content: start;
}

.molds, .treatments { display: grid }

.treatments {
  padding-top: 0.5rem;
  border-top: 1px solid var(--border);
}

.brush {
  display: grid;
  grid-template: "swatch title relation" "swatch note note" / 2.4rem minmax(0, 1fr) auto;
  gap: 0 0.75rem;
  align-items: center;
  padding: 0.35rem 0.6rem;
  border: 1px solid transparent;
  border-radius: 0.7rem;
  line-height: 1.2;
  text-align: start;
}

.brush:hover { background: #ffffff0a }

.brush[aria-pressed="true"] {
  border-color: var(--primary);
  background: #ffffff10;
}

svg {
  grid-area: swatch;
  width: 2.4rem;
  height: 2.4rem;
}

.title {
  grid-area: title;
  font: 1.1rem / 1.15 var(--font-heading);
}

small {
  grid-area: note;
  color: var(--muted-foreground);
}

.relation {
  grid-area: relation;
  font-size: 0.75rem;
}

.friend { color: #9ed6ae }
.rival { color: #f5988a }

.segmented { display: flex }
.segmented button { flex: 1 }

/* In a short window the palette scrolls by itself, so that it can't push the slider out of sight. */
@media (width > 52rem) and (30rem < height <= 46rem) {
  .brushes {
    contain: size;
    overflow-y: auto;
    margin: -0.25rem;
    padding: 0.25rem;
  }
}

@media (width <= 52rem) {
  .molds { grid-template-columns: repeat(5, minmax(0, 1fr)) }
  .treatments { grid-template-columns: repeat(3, minmax(0, 1fr)) }

  .brush {
    gap: 0.15rem;
    justify-items: center;
    padding-inline: 0.2rem;
    text-align: center;
  }

  .molds .brush { grid-template: "swatch" auto "title" 1fr "relation" 1rem / minmax(0, 1fr) }
  .treatments .brush { grid-template: "swatch" auto "title" auto "note" 1fr / minmax(0, 1fr) }

  .title { font-size: 0.9rem }
  small { max-width: 7em }
  .molds small { display: none }
}

/* With forced colors, the look lets a chosen button keep its own. */
@media (forced-colors: active) {
  .brush[aria-pressed="true"] {
    border-color: Highlight;
    background: Highlight;
    color: HighlightText;
  }

  .brush[aria-pressed="true"] small { color: inherit }
}
