.timeline {
  flex: 1;
  display: grid;
  grid: auto / auto-flow minmax(0, 74px);
  justify-content: center;
  gap: 3px;
  margin: 0;
  padding: 0;
  list-style: none;
}

li {
  margin: 0;
  padding: 3px 0;
  border-radius: 4px;
  background: #ffffff14;
  line-height: 1.15;
  text-align: center;
}
b { display: block; font: 700 1rem/1.15 var(--font-heading) }
span { font-size: .72rem }

.future span { color: #ffb3a1 }
.boom span { color: var(--gold) }
.slump, .crash { background: #7d2520 }
li[aria-current="step"] { background: var(--paper); color: var(--ink) }
li[aria-current="step"] span { color: var(--alarm) }

button {
  display: block;
  width: 100%;
  min-height: 0;
  padding: 0;
  color: inherit;
  line-height: inherit;
  text-align: center;
}
li:has(button:hover) { outline: 1px solid var(--paper) }

@media (max-width: 700px) {
  b { font-size: .9rem }
  span { font-size: .66rem }
}
