@import "stet/look";

@palette { color: #b5262f; gray: warm }

/* Each view's own styles are in a file beside it. These are the ones that they share. */
:root {
  --night: #0c0e2b;
  --paper: #fbf3df;
  --ink: #2b2118;
  --faded-ink: #6b5b45;
  --sea: #0d7a68;
  --brass: #f6c453;
  --brass-dark: #a9741a;
  --glow: #7df2d5;
  --tunic: #c22f39;
  --font-heading: Rockwell, "Iowan Old Style", Georgia, "Liberation Serif", serif;
  --font-letters: "Avenir Next", "Trebuchet MS", "DejaVu Sans", sans-serif;
  --font-size: 16px;
  --radius: 10px;
}

body {
  margin: 0;
  background: var(--night);
}

h2 { font-size: 1.5rem; line-height: 1.2; letter-spacing: 0 }
hgroup { display: grid; gap: 0.3rem }
hgroup > * { margin: 0 }
hgroup > p { color: var(--faded-ink) }
[tabindex="-1"]:focus { outline: none }
button.primary { flex: none; min-height: 3rem; font-size: 1.05rem }

.eyebrow {
  color: var(--sea);
  font: 700 0.75rem var(--font-letters);
  letter-spacing: 0.12em;
  text-transform: uppercase;
}

@media (prefers-reduced-motion: reduce) {
  *, ::before, ::after {
    animation: none !important;
    transition: none !important;
  }
}
