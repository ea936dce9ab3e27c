path, rect, circle, .sun { transition: fill 1.2s, opacity 1.2s }

.sun { fill: #f9dd8a }
.rays { fill: none; stroke: #f9dd8a; stroke-width: 16; stroke-dasharray: 4 14.15; opacity: 0 }
.cloud { fill: #fffdf6; opacity: .75; animation: drift 26s ease-in-out infinite alternate }
.hills { fill: #c9d6bd }
.downs { fill: #b3c7a0 }
.green { fill: #9db887 }
.road { fill: #efe4c9; stroke: #8a7d63; stroke-width: 1.5 }
.vacant { fill: #ffffff14; stroke: #3d4a3255; stroke-dasharray: 3 3 }

.boom .rays { opacity: 1 }
.slump .sun, .crash .sun { opacity: 0 }
.slump .cloud { fill: #8f99a3 }
.crash .cloud { fill: #3a3f52 }
.slump .hills { fill: #b0b7ae }
.slump .downs { fill: #a1ab99 }
.slump .green { fill: #919f85 }
.crash .hills { fill: #8d8b8c }
.crash .downs { fill: #7f837c }
.crash .green { fill: #747d6d }

@keyframes drift { to { translate: 60px 0 } }
@media (prefers-reduced-motion: reduce) { .cloud { animation: none } }
