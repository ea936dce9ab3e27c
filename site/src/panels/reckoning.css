.reckoning { display: grid; align-content: start; gap: 12px; padding: 18px 20px; overflow-y: auto }
.reckoning:focus { outline: none }
p, h2, figure, ol { margin: 0 }
h2 { font-size: 2rem; line-height: 1.05; text-wrap: balance }
.dateline, .hint { color: var(--faint-ink); font-size: .85rem }
.summary { font: 1.05rem/1.35 var(--font-heading) }

svg { display: block; width: 100% }
text { fill: var(--ink); font-size: 11px; text-anchor: middle }
.commanded { --key: var(--yours) }
.owned { --key: var(--gold) }
.bad { --key: #dcdde0 }
rect { fill: var(--key) }
figcaption { display: flex; gap: 14px; justify-content: center; margin-top: 4px; font-size: .8rem }
figcaption span::before {
  content: "";
  display: inline-block;
  width: 10px;
  height: 10px;
  margin-right: 5px;
  background: var(--key);
}

.league { padding: 0 }
li { display: flex; gap: .3em; margin: 0; padding: 5px 0; border-top: 1px solid var(--rule) }
li b { margin-right: auto; color: var(--camp); font-family: var(--font-heading) }

footer button { flex: 1 }
