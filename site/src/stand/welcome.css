ol { display: grid; gap: 0.8rem; margin: 0.25rem 0; padding: 0; list-style: none; counter-reset: part }
li { position: relative; margin: 0; padding-left: 2.6rem; counter-increment: part }

li::before {
  content: counter(part);
  position: absolute;
  left: 0;
  display: grid;
  place-items: center;
  width: 1.9rem;
  height: 1.9rem;
  border-radius: 50%;
  background: var(--brass);
  font: 700 1rem var(--font-letters);
}

.aside { color: var(--faded-ink); font-size: 0.875rem; text-align: center }

fieldset { display: grid; grid-template-columns: 1fr 1fr; gap: 0.5rem; margin: 0; padding: 0; border: 0 }

label {
  display: grid;
  grid-template-columns: auto 1fr;
  gap: 0 0.4rem;
  align-content: start;
  align-items: center;
  margin: 0;
  padding: 0.4rem 0.6rem;
  border: 1px solid var(--rule);
  border-radius: var(--radius);
  background: var(--card-paper);
  cursor: pointer;
}

label:has(:checked) { border-color: var(--brass-dark); background: #fde7ae }
label b { grid-area: 1 / 2 }
label small { grid-column: 1 / -1; color: var(--faded-ink); font-size: 0.8rem }

/* A phone's first screen has room for the choice and its button, or for the list, but not both. */
@media (max-width: 35rem) {
  ol { order: 1 }
}
