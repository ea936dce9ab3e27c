text {
  font: italic 700 15px var(--font-heading);
  fill: var(--camp);
  paint-order: stroke;
  stroke: var(--paper);
  stroke-width: 3;
  stroke-linejoin: round;
}
.shadow { fill: #0002 }
.limbs {
  fill: none;
  stroke: var(--ink);
  stroke-width: 2.4;
  stroke-linecap: round;
  stroke-linejoin: round;
}
.cloth, .face { stroke: var(--ink); stroke-width: 1.2; stroke-linejoin: round }
.cloth { fill: var(--camp) }
.face { fill: #ecc39c }
