.gazette {
  display: grid;
  grid-template-rows: auto minmax(0, 1fr);
  padding: 16px 20px 0;
  background: #f4eedf;
  font-family: var(--font-heading);
}

p { margin: 0 }
.nameplate { font-size: 1.5rem; font-weight: 700; font-variant: small-caps; text-align: center }
.dateline {
  display: flex;
  justify-content: space-between;
  padding: 1px 0;
  border-top: 3px double;
  border-bottom: 1px solid;
  font-size: .8rem;
}
.stamp {
  width: fit-content;
  margin-inline: auto;
  padding: 0 10px;
  border: 2px solid;
  color: var(--alarm);
  font: 700 .9rem/1.5 var(--font-sans);
  letter-spacing: .1em;
  text-transform: uppercase;
  rotate: -2deg;
}
h2 {
  margin: 14px 0 10px;
  font-size: 1.75rem;
  line-height: 1.05;
  text-align: center;
  text-transform: uppercase;
  text-wrap: balance;
}

/* A reversed column stays scrolled to its end, where the latest story is. */
.column { display: flex; flex-direction: column-reverse; overflow-y: auto }

.stories {
  margin: 0 0 auto;
  padding: 0;
  list-style: none;
  font-family: var(--font-heading);
  font-size: 1.05rem;
  line-height: 1.3;
}
li { margin: 0; padding: 8px 0; border-top: 1px solid var(--rule) }
strong { display: block; color: var(--camp) }

#go-on { flex: 1 }

@media (prefers-reduced-motion: no-preference) { li { animation: arrive .5s } }
@keyframes arrive { from { opacity: 0; translate: 0 10px } }
