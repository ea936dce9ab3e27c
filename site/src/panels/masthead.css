.masthead {
  display: flex;
  align-items: center;
  gap: 8px 20px;
  min-height: var(--masthead);
  padding: 0 16px;
  background: var(--ink);
  color: var(--paper);
}
h1 {
  margin: 0;
  font-size: 1.5rem;
  font-style: italic;
  letter-spacing: 0;
  white-space: nowrap;
  color: inherit;
}

nav { display: flex; gap: 6px }
button { border: 1px solid #ffffff40; background: none; color: inherit; white-space: nowrap }
button:hover { background: #ffffff22 }
.first-town { flex-direction: column; gap: 0; padding-block: 3px; line-height: 1.2 }
small { color: var(--gold); font-size: .75rem }

/* On a smaller screen, the way back to the first town has a row of its own. */
@media (max-width: 1040px) {
  .masthead:has(.first-town) { flex-wrap: wrap; padding-block: 8px }
  .first-town { order: 1; grid-column: 1 / -1; flex-direction: row; gap: 8px; width: 100% }
}

@media (max-width: 860px) {
  .masthead { display: grid; grid-template-columns: 1fr auto; gap: 6px; padding: 8px }
  .masthead :global(.timeline) { grid-area: 2 / 1 / auto / -1 }
  h1 { font-size: 1.15rem; white-space: normal }
  button { padding-inline: 8px; font-size: .8rem }
}
