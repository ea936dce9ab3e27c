p { margin: 0; font-size: .92rem }
b { font-family: var(--font-heading) }

.notice {
  padding: 7px 12px;
  border-top: 4px solid var(--camp);
  border-right: 1px solid var(--rule);
  line-height: 1.25;
}
.notice b { color: var(--camp) }
.notice .link { color: inherit; font: inherit; text-decoration: underline }
small { display: block; color: var(--faint-ink); font-size: .8rem }
small.alarm { color: var(--alarm); font-weight: 700 }

.trials {
  display: flex;
  flex-wrap: wrap;
  align-content: start;
  gap: 3px 6px;
  padding: 6px 12px;
  border-top: 4px solid var(--ink);
}
.trials p { width: 100% }
.trials button { flex: 1; font-weight: 700; white-space: nowrap }

.verdict {
  display: flex;
  flex-wrap: wrap;
  gap: 4px;
  margin: 0;
  padding: 0;
  list-style: none;
  font-size: .78rem;
}
.verdict li { flex: auto; margin: 0; padding: 3px 2px; border-radius: 4px; text-align: center }
.verdict b { font-family: inherit }

.trials button, .verdict li { border-color: #8fae86; background: #e2eed8; color: #24521f }
.trials .alarm, .verdict .alarm { border-color: #d9998f; background: #fadfd6; color: var(--alarm) }

@media (max-width: 700px) { .trials { grid-column: 1 / -1; padding-bottom: 10px } }
