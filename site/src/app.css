main {
  display: grid;
  grid-template:
    "stage stand" minmax(0, 1fr)
    "score stand" auto
    / minmax(0, 1fr) clamp(24rem, 34vw, 30rem);
  height: 100dvh;
}

.stage { grid-area: stage }
.score { grid-area: score }

.stand {
  grid-area: stand;
  display: flex;
  flex-direction: column;
  gap: 0.85rem;
  padding: 1rem 1.75rem;
  overflow-y: auto;
  background: var(--paper);
  color: var(--ink);
}

header {
  display: flex;
  align-items: center;
  padding-bottom: 0.6rem;
  border-bottom: 3px double var(--rule);
}

.titles { flex: 1 }
h1 { color: var(--tunic); font-size: 1.3rem; letter-spacing: 0 }
.playing-tonight { color: var(--faded-ink); font-size: 0.8rem; line-height: 1.2 }

/* On a phone the scene stays at the top, and the stand scrolls under it. A short window keeps
   them side by side, unless it's too narrow for both. */
@media (max-width: 52rem) and (min-height: 30rem), (max-width: 35rem) {
  main {
    grid-template: "stage" auto "stand" 1fr "score" auto / minmax(0, 1fr);
    height: auto;
    min-height: 100dvh;
  }

  .stage { position: sticky; top: 0; z-index: 1; height: var(--phone-stage) }
  .stand { padding: 0.5rem 1rem 1rem; overflow: visible }
  header { padding-bottom: 0.25rem }
  h1 { font-size: 1.1rem }
}
