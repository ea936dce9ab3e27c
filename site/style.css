@import "stet/look";

@palette { color: #b8361f; gray: warm }

:root {
  --font-heading: "Iowan Old Style", "Palatino Linotype", Palatino, Georgia, "Liberation Serif", serif;
  --font-sans: "Gill Sans", "Gill Sans MT", "Segoe UI", "Liberation Sans", sans-serif;
  --radius: 5px;

  --ink: #26222b;
  --paper: #fdf8ea;
  --faint-ink: #665e50;
  --rule: #d9ceb2;
  --wood: #b98a52;
  --gold: #f5b91e;
  --dark-gold: #946200;
  --yours: #c8402a;
  --alarm: #b3121f;
  --iou: #1a4fa0;
  --iou-paper: #e4edfa;
}

h2, h3 { font-family: var(--font-heading); font-weight: 700 }

/* A control that's scrolled into view leaves room for its focus ring. */
button, input, select, summary, [role="button"] { scroll-margin: 4px }

/* Whatever belongs to a tycoon's camp is drawn in that tycoon's color. */
.camp-you { --camp: var(--yours) }
.camp-vane { --camp: #7b4a9e }
.camp-grubb { --camp: #1f7470 }
.camp-none { --camp: #cdc2a9 }

/* The forms for buying, selling, borrowing and repaying. */
.deal { display: grid; grid-template-columns: minmax(0, 1fr); gap: 8px }
.deal > * { margin: 0 }
.deal .primary { width: 100%; font-size: 1rem }
.prospect {
  display: grid;
  align-content: start;
  gap: 6px;
  min-height: 4.4rem;
  font-size: .88rem;
  line-height: 1.35;
}
.prospect p { margin: 0 }
.refusal, .borrowing { color: var(--alarm) }

/* The row of buttons at the foot of the desk. */
.desk-actions {
  display: flex;
  align-items: center;
  gap: 8px;
  padding: 10px 18px;
  border-top: 1px solid var(--rule);
  background: #f6edd5;
}
button.ink {
  border-color: var(--ink);
  background: var(--ink);
  color: var(--paper);
  font-size: 1rem;
  font-weight: 700;
}
button.ink:hover { background: #463f4f }

@media (max-width: 1040px) {
  .desk-actions { position: fixed; inset: auto 0 0; z-index: 5 }
}
@media (max-width: 300px) { .desk-actions { flex-wrap: wrap; padding-block: 4px } }
