.dividend {
  display: grid;
  grid-template-columns: auto 1fr;
  align-items: center;
  gap: 2px 10px;
  font-size: .9rem;
}
.segmented { display: flex }
button { flex: auto; padding-inline: 6px }
button[aria-pressed="true"] { background: var(--ink); color: var(--paper) }
small { grid-column: 1 / -1; color: var(--faint-ink); font-size: .8rem }
