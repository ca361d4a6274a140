@import "stet/look";

@palette { color: #b5262f; gray: warm }

/* Each view's own styles are in a file beside it. These are the ones that they share. */
:root {
  --night: #0c0e2b;
  --paper: #fbf3df;
  --card-paper: #fffdf7;
  --rule: #d9c79c;
  --amber: #8a5a0a;
  --ink: #2b2118;
  --faded-ink: #6b5b45;
  --sea: #0d7a68;
  --brass: #f6c453;
  --brass-dark: #a9741a;
  --glow: #7df2d5;
  --tunic: #c22f39;
  --font-heading: Rockwell, "Iowan Old Style", Georgia, "Liberation Serif", serif;
  --font-letters: "Avenir Next", "Trebuchet MS", "DejaVu Sans", sans-serif;
  --font-size: 16px;
  --radius: 10px;
  --phone-stage: min(80vw, 38svh);
  scroll-padding-top: var(--phone-stage);
}

body {
  margin: 0;
  background: var(--night);
}

h2 { font: 700 1.6rem / 1.15 var(--font-heading); letter-spacing: 0 }
h1, p { margin: 0 }
hgroup { display: grid; gap: 0.3rem; scroll-margin-top: 0.75rem }
hgroup > * { margin: 0 }
hgroup > p { color: var(--faded-ink) }
[tabindex="-1"]:focus { outline: none }
button:not(.primary, .danger, .ghost, .plain, .small) { flex-shrink: 0; min-height: 2.5rem; background: #efdfb6 }
button:not(.primary, .danger, .ghost, .plain, .small):hover { background: var(--brass) }
button.primary { flex: none; min-height: 3rem; font-size: 1.05rem }

.eyebrow {
  color: var(--sea);
  font: 700 0.75rem var(--font-letters);
  letter-spacing: 0.12em;
  text-transform: uppercase;
}

@media (prefers-reduced-motion: reduce) {
  *, ::before, ::after {
    animation: none !important;
    transition: none !important;
  }
}
