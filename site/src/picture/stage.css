.stage {
  position: relative;
  height: 100%;
  overflow: clip;
  background: linear-gradient(transparent, #fbf1d8 88%) #b9dbe0;
  transition: background-color 1.2s;
}
.stage.boom { background-color: #f8d9a0 }
.stage.slump { background-color: #8794a3 }
.stage.crash { background-color: #343850; --rail: #e8b877; --cord: #4d8bea }

svg { display: block; width: 100%; height: 100%; overflow: visible; user-select: none }

/* Rain, which is a striped sheet that slides down. */
.stage::after {
  content: "";
  position: absolute;
  inset: -120px -120px 0;
  background: radial-gradient(1px 15px, #fffc, transparent) 0 0 / 47px 120px, radial-gradient(1px 11px, #fff9, transparent) 20px 25px / 71px 60px;
  transform: skewX(-12deg);
  opacity: 0;
  transition: opacity 1s;
  pointer-events: none;
}
.storm::after { opacity: 1 }
@media (prefers-reduced-motion: no-preference) { .storm::after { animation: rain .3s linear infinite } }
@keyframes rain { to { translate: -25px 120px } }

.company { cursor: pointer; outline: none }
.company:hover { --sign: #fff; --sign-edge: var(--ink) }
.company.selected { --sign: var(--ink); --sign-edge: var(--ink); --sign-ink: var(--paper) }
.company:focus-visible { filter: drop-shadow(0 0 1px #fff) drop-shadow(0 0 4px #0b57d0) }

@media (max-width: 1040px) { .stage { scroll-margin: 80px 0 140px } }

/* A picture that has grown takes the scoreboard's part of the screen, so the news still shows. */
.stage.grown { scroll-margin-top: 0 }
