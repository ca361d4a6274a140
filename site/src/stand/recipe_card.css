.recipe {
  display: grid;
  gap: 0.6rem;
  padding: 0.9rem 1rem;
  border: 1px solid var(--rule);
  border-radius: var(--radius);
  background: var(--card-paper);
}

h3, p, ol, li { margin: 0 }
ol { display: grid; gap: 0.6rem; padding-left: 1.4rem }
ol > li::marker, ol .step { font-weight: 700 }

/* Every character of this font is as wide as the next, so that dots can be counted. */
.working { font: 700 1.1rem / 1.55 ui-monospace, Menlo, Consolas, "DejaVu Sans Mono", monospace; letter-spacing: 0.06em }
.working span { white-space: nowrap }
.saucer { color: var(--sea); --highlight: var(--glow) }
.player { color: var(--amber); --highlight: var(--brass) }
mark { padding: 0 0.12em; border-radius: 4px; background: var(--highlight); color: var(--ink) }

.legend { color: var(--faded-ink); font-size: 0.875rem }

details { padding: 0; border: 0; color: var(--faded-ink); font-size: 0.875rem }
summary { font-weight: 400 }
ul { margin: 0.3rem 0 0; padding-left: 1.4rem }
