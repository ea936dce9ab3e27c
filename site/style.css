@import "stet/look";

@palette { color: #b8361f; gray: warm }

:root {
  --font-heading: "Iowan Old Style", "Palatino Linotype", Palatino, Georgia, "Liberation Serif", serif;
  --font-sans: "Gill Sans", "Gill Sans MT", "Segoe UI", "Liberation Sans", sans-serif;
  --radius: 5px;

  --ink: #26222b;
  --paper: #fdf8ea;
  --faint-ink: #665e50;
  --rule: #d9ceb2;
  --wood: #b98a52;
  --gold: #f5b91e;
  --dark-gold: #946200;
  --yours: #c8402a;
  --alarm: #b3121f;
}

/* Whatever belongs to a tycoon's camp is drawn in that tycoon's color. */
.camp-you { --camp: var(--yours) }
.camp-vane { --camp: #7b4a9e }
.camp-grubb { --camp: #1f7470 }
.camp-none { --camp: #cdc2a9 }
