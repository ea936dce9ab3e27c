.papers { padding: 12px 18px; overflow-y: auto }
.forms :global([role="tabpanel"]) { margin: 0; padding: 10px 0 0 }

.purchases { margin: 0 auto 0 0; font-size: .88rem }

.dateline { margin: 0 0 4px; color: var(--faint-ink); font-size: .85rem }
#close-books { flex: 1 }

.peril, .call {
  margin: 0;
  padding: 5px 9px;
  border-radius: 4px;
  background: #fadfd6;
  color: var(--alarm);
  font-size: .85rem;
  line-height: 1.3;
}
