.page {
  --masthead: 56px;
  --background: var(--paper);
  min-height: 100dvh;
  background: var(--paper);
  color: var(--ink);
}

main { display: grid; grid-template-columns: minmax(0, 1fr) 380px }
.outlook, .desk { height: max(560px, 100dvh - var(--masthead)) }
.outlook { display: grid; grid-template: auto minmax(0, 1fr) auto / minmax(0, 1fr) }

.desk {
  position: sticky;
  top: 0;
  grid-area: 1 / 2 / span 2;
  display: grid;
  grid-template: minmax(0, 1fr) auto / minmax(0, 1fr);
  border-left: 2px solid var(--ink);
}

/* If a desk that's taller than the window stayed put, no scrolling would bring its foot into view. */
@media (max-height: 559px) { .desk { position: static } }

.strip { display: grid; grid-template-columns: 1fr 1fr minmax(305px, 1fr); min-height: 74px }
.ticker {
  grid-column: 1 / -1;
  display: grid;
  place-items: center;
  margin: 0;
  padding: 4px 24px;
  background: var(--ink);
  color: var(--paper);
  font: italic 1.2rem/1.2 var(--font-heading);
  text-align: center;
}

/* On a smaller screen, the desk goes under the picture. */
@media (max-width: 1040px) {
  main { display: block }
  .outlook, .desk { height: auto }
  .outlook { grid-template-rows: none }
  .desk {
    position: static;
    display: block;
    border-left: 0;
    border-top: 2px solid var(--ink);
    scroll-margin-bottom: 60px;
  }
  .page { padding-bottom: 3.75rem }
}

@media (max-width: 700px) {
  .strip { grid-template-columns: 1fr 1fr }
  .ticker { padding: 4px 12px; font-size: 1rem }
}
