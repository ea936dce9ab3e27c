.reach { fill: transparent }
.ghost { fill: #fffaeb55; stroke: var(--camp); stroke-dasharray: 2.5 2 }
.solid { transition: scale .9s }
.walls { fill: var(--camp); fill-rule: evenodd; transition: fill .6s }
.gold { fill: var(--gold); fill-rule: evenodd; transition: clip-path .6s }
.windows, .lines { stroke: var(--ink); stroke-linejoin: round; stroke-linecap: round }
.windows { fill: #fffaeb }
.lines { fill: none; stroke-width: 1.1 }
.outline { stroke-width: 1.6 }

.plank { fill: var(--wood); stroke: var(--ink); opacity: 0; transition: opacity .4s }
.raised .plank { opacity: 1 }

.sign { transition: translate .5s; text-anchor: middle }
.sign rect { fill: var(--sign, transparent); stroke: var(--sign-edge, none); stroke-width: 1.2 }
.raised .sign rect { fill: var(--sign, var(--paper)); stroke: var(--sign-edge, var(--camp)) }
.name { font: 700 11.5px var(--font-heading); fill: var(--sign-ink, var(--ink)) }
.caption { font-size: 11px; fill: var(--sign-ink, #4f4a41) }

.pennant path, .shaky path { stroke-width: 1.3; stroke-linejoin: round; stroke-linecap: round }
.pennant path { fill: var(--camp); stroke: var(--ink) }
.shaky path { fill: var(--alarm); stroke: var(--paper); stroke-width: 1.8 }
