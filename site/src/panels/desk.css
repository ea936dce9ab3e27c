.papers { padding: 12px 18px; overflow-y: auto }
.forms :global([role="tabpanel"]) { margin: 0; padding: 10px 0 0 }

footer { display: flex; align-items: center; gap: 8px; padding: 10px 18px; border-top: 1px solid var(--rule); background: #f6edd5 }
.purchases { margin: 0 auto 0 0; font-size: .88rem }
