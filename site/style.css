@import "stet/look";

@palette { color: #f2a065; gray: warm }

/* The page is always dark, like the ground of an old still life. */
:root {
  color-scheme: dark;
  --background: light-dark(white, #17120f);
  --font-heading: "Iowan Old Style", "Palatino Linotype", Palatino, Georgia, "Liberation Serif", serif;
}

main {
  display: grid;
  grid-template:
    "header  stage    notebook" auto
    "brushes stage    notebook" 1fr
    "brushes timeline notebook" auto
    / 17rem minmax(0, 1fr) 16rem;
  gap: 1rem 1.5rem;
  max-width: 105rem;
  min-height: 100dvh;
  margin-inline: auto;
  padding: 1.25rem 1.75rem;
}

header { grid-area: header }

h1 {
  margin: 0 0 0.5rem;
  font: 400 2.1rem / 1.05 var(--font-heading);
}

h1 em { color: #86d0c0 }

h2 {
  margin: 0 0 0.5rem;
  font: italic 400 1.15rem var(--font-heading);
}

header > p {
  margin: 0;
  color: var(--muted-foreground);
  font-size: 0.875rem;
}

aside {
  grid-area: notebook;
  display: grid;
  gap: 1.5rem;
  align-content: start;
}

/* On a wide screen the notebook scrolls by itself, so that it can't push the slider out of sight. */
@media (width > 72rem) {
  aside {
    contain: size;
    overflow-y: auto;
    margin: -0.25rem;
    padding: 0.25rem;
  }
}

@media (52rem < width <= 72rem) {
  main {
    grid-template:
      "header   stage" auto
      "brushes  stage" 1fr
      "brushes  timeline" auto
      "notebook notebook" auto
      / 17rem minmax(0, 1fr);
  }

  aside {
    grid-template-columns: repeat(3, 1fr);
    column-gap: 2.5rem;
  }

  aside .toolbar {
    grid-column: 1 / -1;
    grid-auto-flow: column;
    grid-auto-columns: 1fr;
  }
}

@media (width <= 52rem) {
  main {
    grid-template: "header" "stage" "finding" "timeline" "brushes" / minmax(0, 1fr);
    align-content: start;
    gap: 0.75rem;
    max-width: 42rem;
    padding: 1rem;
  }

  h1 { font-size: 1.7rem }
}

/* Messages lie over the title, and keep to its column, which the timeline never enters. */
.toasts {
  --edge: 1rem;
  --toasts-inset: var(--edge) auto auto 1rem;
}

@media (width > 52rem) {
  .toasts { max-width: 18rem }
}

/* With one column, they go to the bottom while the timeline is scrolled up toward them. */
@media (width <= 52rem) {
  main:has(.timeline.high) .toasts { --toasts-inset: auto auto var(--edge) 1rem }
}

/* Here two of them only just fit above or below it. */
@media (width <= 52rem) and (height <= 26rem) {
  .toasts { --edge: 0.125rem }
}

/* A phone that's on its side. */
@media (52rem < width <= 72rem) and (height <= 30rem) {
  main {
    grid-template:
      "header  stage" auto
      "finding stage" auto
      "brushes timeline" auto
      "brushes ." 1fr
      / 17rem minmax(0, 1fr);
  }
}

/* On a phone the notebook is out of sight, so "Under the brush" leaves it to sit by the peach. */
@media (width <= 52rem), (width <= 72rem) and (height <= 30rem) {
  aside { display: contents }

  aside > section:not(.under-brush) {
    grid-column: 1 / -1;
    margin-top: 0.75rem;
  }

  .under-brush { grid-area: finding }

  .under-brush h2 {
    margin: 0;
    font-size: 1rem;
  }
}
