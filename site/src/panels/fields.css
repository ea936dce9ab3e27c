.field {
  display: grid;
  grid-template-columns: 3.2rem minmax(0, 1fr);
  align-items: center;
  gap: 6px;
  margin: 0;
  font-size: .9rem;
}
label { font-weight: 400 }
.counts { display: flex; align-items: center; gap: 6px }
input { width: 4.4rem; flex: none }
#amount { width: 6.4rem }
button { padding-inline: 8px; white-space: nowrap }
