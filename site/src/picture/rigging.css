.rails, .rungs { fill: none; stroke: var(--rail, #7a5230); transition: stroke 1.2s }
.rails { stroke-width: 2.4; stroke-linecap: round }
.rungs { stroke-width: 10; stroke-dasharray: 1.8 5.2 }

.tag { pointer-events: none }
.tag text {
  font-size: 11px;
  font-weight: 700;
  text-anchor: middle;
  fill: var(--ink);
  paint-order: stroke;
  stroke: var(--paper);
  stroke-width: 3;
  stroke-linejoin: round;
}

/* Each dot of a dotted line is a coin, which rolls down toward the holder. */
.coins {
  fill: none;
  stroke: var(--gold);
  stroke-width: 8;
  stroke-linecap: round;
  stroke-dasharray: 0 20;
}
.rims { stroke: var(--dark-gold); stroke-width: 10 }
@media (prefers-reduced-motion: no-preference) { .coins { animation: roll .55s linear infinite } }
@keyframes roll { to { stroke-dashoffset: 20 } }

.thread { fill: none; stroke: var(--ink); stroke-dasharray: 4 4; opacity: .22 }
.thread.picked { stroke-width: 1.5; opacity: .8 }
