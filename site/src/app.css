main {
  display: grid;
  grid-template:
    "stage stand" minmax(0, 1fr)
    "score stand" auto
    / minmax(0, 1fr) clamp(24rem, 34vw, 30rem);
  height: 100dvh;
}

.stage { grid-area: stage }
.score { grid-area: score }

.stand {
  grid-area: stand;
  display: flex;
  flex-direction: column;
  gap: 1rem;
  padding: 1.25rem 1.75rem;
  overflow-y: auto;
  background: var(--paper);
  color: var(--ink);
}

header {
  display: flex;
  align-items: center;
  padding-bottom: 0.6rem;
  border-bottom: 3px double #cdb987;
}

h1 { flex: 1; color: var(--tunic); font-size: 1.3rem; letter-spacing: 0 }
