.scoreboard { display: grid; grid-template-columns: 1fr 1fr }

.gauge {
  display: grid;
  grid-template-columns: minmax(0, 1fr);
  align-content: start;
  gap: 3px;
  padding: 8px 16px 7px;
  border-radius: 0;
  border-right: 1px solid var(--rule);
  text-align: start;
  outline-offset: -3px;
}
.gauge:hover { background: #f6edd5 }
.gauge[aria-pressed="true"] { background: #fffdf6; box-shadow: inset 0 -3px var(--fill) }
.command { --fill: var(--yours); --figure: var(--yours) }
.own { --fill: var(--gold); --figure: var(--dark-gold) }

.heading { display: flex; align-items: baseline; column-gap: .35em; white-space: nowrap }
.label { font: 700 1.05rem var(--font-heading) }
strong { font: 700 1.9rem/1 var(--font-heading); color: var(--figure) }
.of, small { color: var(--faint-ink) }
small { font-size: .8rem }
.hint {
  margin-left: auto;
  padding: 1px 8px;
  border: 1px solid var(--rule);
  border-radius: 1em;
  font-size: .72rem;
  align-self: center;
}
[aria-pressed="true"] .hint {
  background: var(--ink);
  border-color: var(--ink);
  color: var(--paper);
}

.track { height: 8px; border-radius: 4px; background: #e6dcc2; overflow: hidden }
.track span { display: block; height: 100%; background: var(--fill); transition: width .8s }

@media (max-width: 700px) {
  .gauge { padding-inline: 10px }
  .label { font-size: .95rem }
  strong { font-size: 1.5rem }
  .of, .hint { display: none }
  small { font-size: .72rem; line-height: 1.25 }
}
