ol { display: grid; gap: 0.8rem; margin: 0.25rem 0; padding: 0; list-style: none; counter-reset: part }
li { position: relative; margin: 0; padding-left: 2.6rem; counter-increment: part }

li::before {
  content: counter(part);
  position: absolute;
  left: 0;
  display: grid;
  place-items: center;
  width: 1.9rem;
  height: 1.9rem;
  border-radius: 50%;
  background: var(--brass);
  font: 700 1rem var(--font-letters);
}

.aside { color: var(--faded-ink); font-size: 0.875rem; text-align: center }
