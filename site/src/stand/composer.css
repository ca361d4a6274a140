form { display: flex; flex-direction: column; gap: 0.85rem }
form > button { align-self: stretch }
.pair { display: grid; grid-template-columns: 1fr auto 1fr; gap: 0.35rem; align-items: end }
.pair button { margin-bottom: 0.35rem }
label { min-width: 0; gap: 0.2rem; font-size: 0.8rem; color: var(--faded-ink) }

input {
  width: 100%;
  height: 3rem;
  padding-inline: 0.25rem;
  background: var(--card-paper);
  color: var(--ink);
  font: 700 1.2rem var(--font-letters);
  letter-spacing: 0.06em;
  text-align: center;
  text-transform: uppercase;
}

[role="status"]:empty { margin-top: -0.85rem }
#remark { display: grid; gap: 0.5rem; scroll-margin: 1rem }

.remark {
  padding: 0.6rem 0.85rem;
  border-left: 4px solid var(--tunic);
  border-radius: 4px;
  background: #f7e0cf;
}
