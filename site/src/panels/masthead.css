.masthead {
  display: flex;
  align-items: center;
  gap: 8px 20px;
  min-height: var(--masthead);
  padding: 0 16px;
  background: var(--ink);
  color: var(--paper);
}
h1 { margin: 0; font-size: 1.5rem; font-style: italic; letter-spacing: 0; white-space: nowrap; color: inherit }

nav { display: flex; gap: 6px }
button { border: 1px solid #ffffff40; background: none; color: inherit; white-space: nowrap }
button:hover { background: #ffffff22 }
