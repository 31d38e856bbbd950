@import "stet/look";
@import "./layout.css";

@palette { color: #f2a065; gray: warm }

/* The page is always dark, like the ground of an old still life. */
:root {
  color-scheme: dark;
  --background: light-dark(white, #17120f);
  --font-heading: "Iowan Old Style", "Palatino Linotype", Palatino, Georgia, "Liberation Serif", serif;
}

h1 {
  margin: 0 0 0.5rem;
  font: 400 2.1rem / 1.05 var(--font-heading);
}

h1 em { color: #86d0c0 }

h2 {
  margin: 0 0 0.5rem;
  font: italic 400 1.15rem var(--font-heading);
}

header > p {
  margin: 0;
  color: var(--muted-foreground);
  font-size: 0.875rem;
}
