.shares { position: relative; display: grid; grid: repeat(2, 7px) / auto-flow 1fr; gap: 1.5px }
.shares i { background: var(--camp); border-radius: 1px }

/* The halfway mark, which a camp has to pass to be in control. */
.shares::after {
  content: "";
  position: absolute;
  inset: -4px auto -4px calc(50% - 1px);
  width: 2px;
  background: var(--ink);
}

.holders {
  display: flex;
  flex-wrap: wrap;
  gap: 0 14px;
  margin: 6px 0 0;
  padding: 0;
  list-style: none;
  font-size: .85rem;
}
.holders li { margin: 0 }
.holders li::before {
  content: "";
  display: inline-block;
  width: 8px;
  height: 8px;
  margin-right: 5px;
  background: var(--camp);
}
