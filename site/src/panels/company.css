.company-card { display: grid; grid-template-columns: minmax(0, 1fr); gap: 13px }

header { display: flex; flex-wrap: wrap; align-items: center; justify-content: space-between }
h2 { margin: 0; font-size: 1.55rem }
header p { width: 100%; margin: 0; color: var(--faint-ink); font-size: .85rem }
.allegiance {
  padding: 2px 10px;
  border-radius: 1em;
  background: var(--camp);
  color: #fff;
  font-size: .78rem;
  font-weight: 700;
}
.camp-none .allegiance { color: var(--ink) }

.books { display: grid; grid-template-columns: repeat(3, 1fr); gap: 6px 10px; margin: 0 }
dt { color: var(--faint-ink); font-size: .75rem; font-weight: 400 }
dd { margin: 0; font-weight: 700; line-height: 1.15; font-variant-numeric: tabular-nums }
.owing dd { color: var(--alarm) }
.your-part dd { color: var(--dark-gold) }
.over-limit { margin: 0; color: var(--alarm); font-size: .85rem; line-height: 1.3 }

.ious {
  margin: 0;
  padding: 4px 9px;
  border-left: 3px solid var(--iou);
  background: var(--iou-paper);
  font-size: .88rem;
}
.ious b { color: var(--iou); font-variant-numeric: tabular-nums }

.holdings { padding-top: 10px; border-top: 1px solid var(--rule); font-size: .88rem }
h3 { margin: 0 0 2px; font-size: 1rem }
ol { margin: 0; padding: 0 }
li { display: flex; justify-content: space-between; margin: 0 }
small { color: var(--faint-ink) }
