button {
  display: flex;
  gap: 0.5rem;
  justify-content: space-between;
  align-items: baseline;
  width: 100%;
  padding: 0.4rem 0;
  border-bottom: 1px solid var(--border);
  border-radius: 0;
  color: var(--primary-text);
}

button:hover, button:hover small, button[aria-pressed="true"] { color: var(--foreground) }

small, p {
  color: var(--muted-foreground);
  font-size: 0.8rem;
}

p { margin: 0.5rem 0 0 }

/* With forced colors, the look lets a chosen button keep its own, and gives every button a border. */
@media (forced-colors: active) {
  button { padding-inline: 0.25rem }
  button[aria-pressed="true"], button[aria-pressed="true"] small { color: HighlightText }
}
