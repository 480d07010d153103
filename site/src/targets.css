.yard { fill: light-dark(#cdb48c, #4d4034) }
.sign { font: italic 700 19px var(--font-heading); fill: light-dark(#54402c, #dcc9a8) }

.stone { transition: translate 0.35s ease-out }
.stone.falling { animation: crumble 0.55s var(--fall-delay) var(--drop) forwards }
.stone rect { fill: #525d6b; stroke: #2c333c; stroke-width: 1.5 }
.stone path { stroke: #8792a1; stroke-width: 2; stroke-linecap: round }
.stone text { fill: white }

.carried { opacity: 0.9; pointer-events: none; filter: drop-shadow(0 4px 3px #0006) }

.target { fill: transparent; stroke-width: 2; outline: none; cursor: pointer; transition: fill 0.15s }
/* The status bar lies over the bottom of the window, and would hide what Tab has reached. */
.target { scroll-margin-bottom: 12rem }
.target[aria-pressed] { cursor: grab }
.target[aria-pressed="true"] { fill: #ffc53d44; stroke: #f0a000; stroke-width: 3 }
.target.open { fill: #ffffff2e; stroke: light-dark(#1d6f55, #8fe3c0); stroke-dasharray: 6 5 }
.target.hinted { stroke: light-dark(#7433c9, #d0adff); stroke-width: 3.5; stroke-dasharray: none }
.target:focus-visible { stroke: light-dark(#111, #fff); stroke-width: 3 }

@media (hover: hover) {
  .target:hover:not([aria-pressed="true"]) { fill: #ffffff30 }
  .target.open:hover { fill: #8fe3c055 }
}
