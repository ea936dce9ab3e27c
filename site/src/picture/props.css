.rails, .rungs { fill: none; stroke: var(--ladder, #7a5230) }
.rails { stroke-width: 2.4; stroke-linecap: round }
.rungs { stroke-width: 10; stroke-dasharray: 1.8 5.2 }

text { font-weight: 700; paint-order: stroke; stroke: var(--paper); stroke-width: 3; stroke-linejoin: round }
.tag text { font-size: 11px; text-anchor: middle; fill: var(--ladder, var(--ink)) }

.figure text { font: italic 700 15px var(--font-heading); fill: var(--camp) }
.shadow { fill: #0002 }
.limbs { fill: none; stroke: var(--ink); stroke-width: 2.4; stroke-linecap: round; stroke-linejoin: round }
.cloth, .face { stroke: var(--ink); stroke-width: 1.2; stroke-linejoin: round }
.cloth { fill: var(--camp) }
.face { fill: #ecc39c }
