p { margin: 0; font-size: .92rem }
b { font-family: var(--font-heading) }

.notice {
  padding: 7px 12px;
  border-top: 4px solid var(--camp);
  border-right: 1px solid var(--rule);
  line-height: 1.25;
}
.notice b { color: var(--camp) }
.notice .link { color: inherit; font: inherit; text-decoration: underline }
small { display: block; color: var(--faint-ink); font-size: .8rem }
small.alarm { color: var(--alarm); font-weight: 700 }

.forecasts {
  display: flex;
  flex-wrap: wrap;
  align-content: start;
  gap: 3px 6px;
  padding: 6px 12px;
  border-top: 4px solid var(--ink);
}
.forecasts p { width: 100% }
.forecasts button { flex: 1; font-weight: 700; white-space: nowrap }

.deal-forecasts {
  display: flex;
  flex-wrap: wrap;
  gap: 4px;
  margin: 0;
  padding: 0;
  list-style: none;
  font-size: .78rem;
}
.deal-forecasts li {
  flex: auto;
  margin: 0;
  padding: 3px 2px;
  border-radius: 4px;
  text-align: center;
}
.deal-forecasts b { font-family: inherit }

.forecasts button, .deal-forecasts li { border-color: #8fae86; background: #e2eed8; color: #24521f }
.forecasts .alarm, .deal-forecasts .alarm {
  border-color: #d9998f;
  background: #fadfd6;
  color: var(--alarm);
}

@media (max-width: 700px) { .forecasts { grid-column: 1 / -1; padding-bottom: 10px } }
