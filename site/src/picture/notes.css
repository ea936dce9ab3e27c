.line { fill: none; stroke: var(--cord, var(--iou)); stroke-width: 2; transition: stroke 1.2s }
.arrow { fill: var(--iou); stroke: var(--iou-paper); stroke-linejoin: round }

rect { fill: var(--iou-paper); stroke: var(--iou); stroke-width: 1.6 }
text { font-size: 11px; font-weight: 700; text-anchor: middle; fill: var(--iou) }
