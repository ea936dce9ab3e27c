.damage {
  display: flex;
  flex-wrap: wrap;
  align-items: center;
  gap: 8px 16px;
  padding: 10px 16px;
  border-bottom: 2px solid var(--alarm);
  background: #fadfd6;
  outline: none;
}
p { flex: 1 1 18rem; margin: 0; font-size: .92rem; line-height: 1.3 }
b { display: block; color: var(--alarm); font: 700 1.05rem/1.3 var(--font-heading) }
