.ideas { display: flex; flex-wrap: wrap; gap: 0.4rem; align-items: center }
.ideas p { color: var(--faded-ink); font-size: 0.875rem }

.ideas button {
  border: 1px solid var(--rule);
  border-radius: 1rem;
  background: var(--card-paper);
  font: 700 0.8rem var(--font-letters);
}
