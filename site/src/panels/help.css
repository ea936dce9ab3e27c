.coach {
  position: absolute;
  inset: 16px 16px auto;
  max-width: 36rem;
  margin: 0 auto;
  padding: 10px 18px;
  border: 1.5px solid var(--ink);
  border-radius: 6px;
  background: var(--paper);
  box-shadow: 3px 3px #26222b33;
  line-height: 1.35;
  text-align: center;
  pointer-events: none;
}
.coach b { display: block; font: 700 1.12rem/1.35 var(--font-heading) }

.help { width: min(52rem, 94vw); max-width: none; background: var(--paper); color: var(--ink) }
h2 { font-size: 1.8rem; outline: none }
dl {
  display: grid;
  grid-template-columns: repeat(auto-fit, minmax(min(19rem, 100%), 1fr));
  gap: 12px 28px;
}
dt { color: var(--yours); font: 700 1.1rem var(--font-heading) }
dd { margin: 0; line-height: 1.4 }
.advice { padding: 8px 12px; border-radius: 4px; background: #f6e7bd }

@media (max-width: 700px) {
  .coach { inset: 10px 10px auto; padding: 8px 12px; font-size: .9rem }
  .coach b { font-size: 1rem }
}
