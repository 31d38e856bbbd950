dl {
  display: grid;
  grid-template-columns: 1fr;
  gap: 0.35rem;
  margin: 0;
  font-size: 0.85rem;
}

/* The line under each row is its bar. */
dl > div {
  display: flex;
  justify-content: space-between;
  padding-bottom: 0.25rem;
  background: linear-gradient(90deg, var(--color) var(--share), #ffffff12 0) bottom / 100% 3px no-repeat;
}

dt { color: var(--muted-foreground) }

dd {
  margin: 0;
  font-variant-numeric: tabular-nums;
}

.finding {
  min-height: 2lh;
  margin: 0;
  color: var(--muted-foreground);
  font-size: 0.875rem;
}

/* Forced colors would drop the gradient. */
@media (forced-colors: active) {
  dl > div {
    forced-color-adjust: none;
    background-image: linear-gradient(90deg, CanvasText var(--share), transparent 0);
  }

  dt, dd { forced-color-adjust: auto }
}
