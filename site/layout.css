/* All that depends on the window's size is here. There are four layouts, and 1rem is 16 pixels.

   Layout             Width           Height          Where things go
   Three columns      over 72rem      any             palette, peach and notebook, side by side
   Two columns        52 to 72rem     over 30rem      the notebook goes below the other two
   Phone on its side  52 to 72rem     up to 30rem     the same, with "Under the brush" by the peach
   One column         up to 52rem     any             peach, "Under the brush", timeline, the rest

   Three adjustments cut across those, and come last.

   Adjustment                   Width           Height
   The timeline wraps           up to 60rem     any
   The palette scrolls          over 52rem      30 to 46rem
   Messages hug the edge        up to 52rem     up to 26rem

   A view's own sheet comes after this one, so a rule that overrides it has one more selector. */

/* Three columns. The other layouts start from these rules too. */

main {
  /* The peach leaves room in the window for the padding above and below, one gap, and the timeline.
     That's about 3.7rem high, and a touch screen's larger controls reach into the padding. */
  --timeline-room: 4rem;
  --peach-room: calc(100dvh - (2 * 1.25rem + 1rem + var(--timeline-room)));
  display: grid;
  grid-template:
    "header  stage    notebook" auto
    "brushes stage    notebook" 1fr
    "brushes timeline notebook" auto
    / 17rem minmax(0, 1fr) 16rem;
  gap: 1rem 1.5rem;
  max-width: 105rem;
  min-height: 100dvh;
  margin-inline: auto;
  padding: 1.25rem 1.75rem;
}

header { grid-area: header }

aside {
  grid-area: notebook;
  display: grid;
  gap: 1.5rem;
  align-content: start;
}

/* Messages lie over the title. */
.toasts {
  --edge: 1rem;
  --toasts-inset: var(--edge) auto auto 1rem;
}

/* They keep to its column, which the timeline never enters. */
@media (width > 52rem) {
  .toasts { max-width: 18rem }
}

/* The notebook scrolls by itself, so that it can't push the slider out of sight. */
@media (width > 72rem) {
  aside {
    contain: size;
    overflow-y: auto;
    margin: -0.25rem;
    padding: 0.25rem;
  }
}

/* Two columns. */

@media (52rem < width <= 72rem) {
  main {
    grid-template:
      "header   stage" auto
      "brushes  stage" 1fr
      "brushes  timeline" auto
      "notebook notebook" auto
      / 17rem minmax(0, 1fr);
  }

  aside {
    grid-template-columns: repeat(3, 1fr);
    column-gap: 2.5rem;
  }

  aside .toolbar {
    grid-column: 1 / -1;
    grid-auto-flow: column;
    grid-auto-columns: 1fr;
  }
}

/* A phone on its side. */

@media (52rem < width <= 72rem) and (height <= 30rem) {
  main {
    grid-template:
      "header  stage" auto
      "finding stage" auto
      "brushes timeline" auto
      "brushes ." 1fr
      / 17rem minmax(0, 1fr);
  }
}

/* One column. */

@media (width <= 52rem) {
  main {
    grid-template: "header" "stage" "finding" "timeline" "brushes" / minmax(0, 1fr);
    align-content: start;
    gap: 0.75rem;
    max-width: 42rem;
    padding: 1rem;
  }

  header h1 { font-size: 1.7rem }

  /* The palette is two rows of tiles. */
  .molds { grid-template-columns: repeat(5, minmax(0, 1fr)) }
  .treatments { grid-template-columns: repeat(3, minmax(0, 1fr)) }

  .brushes .brush {
    gap: 0.15rem;
    justify-items: center;
    padding-inline: 0.2rem;
    text-align: center;
  }

  .molds .brush { grid-template: "swatch" auto "title" 1fr "relation" 1rem / minmax(0, 1fr) }
  .treatments .brush { grid-template: "swatch" auto "title" auto "note" 1fr / minmax(0, 1fr) }
  .brush .title { font-size: 0.9rem }
  .brush small { max-width: 7em }
  .molds small { display: none }

  /* Messages go to the bottom while the timeline is scrolled up toward them. */
  main:has(.timeline.high) .toasts { --toasts-inset: auto auto var(--edge) 1rem }
}

/* In those last two the notebook is out of sight, so "Under the brush" leaves it for the peach. */
@media (width <= 52rem), (width <= 72rem) and (height <= 30rem) {
  aside { display: contents }

  aside > section:not(.under-brush) {
    grid-column: 1 / -1;
    margin-top: 0.75rem;
  }

  .under-brush { grid-area: finding }

  .under-brush h2 {
    margin: 0;
    font-size: 1rem;
  }
}

/* The timeline wraps, to give the slider a row of its own. */

@media (width <= 60rem) {
  main .timeline { grid-template: "days days" "play date" "play lands" / 6.75rem minmax(0, 1fr) }
}

/* It's then about 7rem high. A phone has no height to spare, so only two columns allow for that. */
@media (52rem < width <= 60rem) and (height > 30rem) {
  main { --timeline-room: 7.25rem }
}

/* The palette scrolls, as the notebook does. With the title and the padding, it needs about 45rem. */

@media (width > 52rem) and (30rem < height <= 46rem) {
  .brushes {
    contain: size;
    overflow-y: auto;
    margin: -0.25rem;
    padding: 0.25rem;
  }
}

/* Messages hug the edge, since two of them only just fit above or below the timeline. */

@media (width <= 52rem) and (height <= 26rem) {
  .toasts { --edge: 0.125rem }
}
