.stage {
  position: relative;
  height: 100%;
  overflow: hidden;
  background: linear-gradient(transparent, #fbf1d8 88%) #b9dbe0;
  transition: background-color 1.2s;
}
.stage.boom { background-color: #f8d9a0 }
.stage.slump { background-color: #8794a3 }
.stage.crash { background-color: #343850 }

svg { display: block; width: 100%; height: 100%; overflow: visible; user-select: none }
.vacant { fill: #ffffff14; stroke: #3d4a3255; stroke-dasharray: 3 3 }

.company { cursor: pointer; outline: none }
.company:hover { --sign: #fff; --sign-edge: var(--ink) }
.company.selected { --sign: var(--ink); --sign-edge: var(--ink); --sign-ink: var(--paper) }
.company:focus-visible { filter: drop-shadow(0 0 1px #fff) drop-shadow(0 0 4px #0b57d0) }
