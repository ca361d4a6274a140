.cards { display: grid; grid-template-columns: repeat(3, 1fr); gap: 0.5rem }

.cards button {
  justify-content: center;
  min-height: 2.75rem;
  border: 1px solid var(--rule);
  border-radius: 8px;
  background: var(--card-paper);
  box-shadow: 0 2px 0 var(--rule);
  font: 700 1.05rem var(--font-letters);
  letter-spacing: 0.06em;
  text-align: center;
  transition: translate 0.1s, background 0.1s;
}

.cards button:hover { background: #fff3cf }

.cards button[aria-pressed="true"] {
  border-color: var(--brass-dark);
  background: var(--brass);
  box-shadow: none;
  color: var(--ink);
  translate: 0 2px;
}

.hint {
  padding: 0.6rem 0.85rem;
  border-left: 4px solid var(--sea);
  border-radius: 4px;
  background: #dff3e6;
}

.aids { --gap: 0; justify-content: center }

@media (max-width: 52rem) {
  .cards { grid-template-columns: repeat(4, 1fr); gap: 0.4rem }
  .cards button { padding-inline: 0; font-size: 0.9rem; letter-spacing: 0 }
}
