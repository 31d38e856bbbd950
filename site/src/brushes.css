.brushes {
  grid-area: brushes;
  display: grid;
  gap: 0.5rem;
  align-content: start;
}

.molds, .treatments { display: grid }

.treatments {
  padding-top: 0.5rem;
  border-top: 1px solid var(--border);
}

.brush {
  display: grid;
  grid-template: "swatch title relation" "swatch note note" / 2.4rem minmax(0, 1fr) auto;
  gap: 0 0.75rem;
  align-items: center;
  padding: 0.35rem 0.6rem;
  border: 1px solid transparent;
  border-radius: 0.7rem;
  line-height: 1.2;
  text-align: start;
}

.brush:hover { background: #ffffff0a }

.brush[aria-pressed="true"] {
  border-color: var(--primary);
  background: #ffffff10;
}

svg {
  grid-area: swatch;
  width: 2.4rem;
  height: 2.4rem;
}

.title {
  grid-area: title;
  font: 1.1rem / 1.15 var(--font-heading);
}

small {
  grid-area: note;
  color: var(--muted-foreground);
}

.relation {
  grid-area: relation;
  font-size: 0.75rem;
}

.friend { color: #9ed6ae }
.rival { color: #f5988a }

.segmented { display: flex }
.segmented button { flex: 1 }

/* With forced colors, the look lets a chosen button keep its own. */
@media (forced-colors: active) {
  .brush[aria-pressed="true"] {
    border-color: Highlight;
    background: Highlight;
    color: HighlightText;
  }

  .brush[aria-pressed="true"] small { color: inherit }
}
