.forces { pointer-events: none }
path { stroke-linejoin: round; transition: d 0.3s, fill 0.3s }

.forecast {
  fill: light-dark(#96340f, #ffc3a6);
  stroke: light-dark(#ffffffaa, #161c36aa);
  stroke-width: 3;
  paint-order: stroke;
}
.forecast.weight { fill: light-dark(#1b5488, #b5d9fb) }

.thrust path { fill: var(--thrust); stroke: #fff7e8 }
.thrust text, .load text { fill: white }
.held-back path { fill: #fffaf0e6; stroke: var(--thrust); stroke-dasharray: 3 2 }
.held-back text { fill: var(--thrust) }
.load path { fill: var(--load); stroke: #e3f0fc }

.stream {
  fill: none;
  stroke: var(--thrust);
  stroke-width: 2.6;
  stroke-linecap: round;
  stroke-dasharray: 3 9;
  opacity: 0.8;
  animation: stream 0.9s linear infinite;
}

.gauge path { fill: #e9f5e1; stroke: #3f7140; stroke-width: 1.5 }
.gauge text { fill: var(--ink) }
.letter { font-family: var(--font-heading); font-style: italic; font-size: 16px }
.strain-near path { fill: #ffdf85; stroke: #8f6200 }
.strain-over path { fill: #b3121f; stroke: white }
.strain-over text { fill: white }
.strain-over > * { animation: tremble 0.12s 8 alternate }

.culprit > rect, .overpowered { fill: #b3121f22; stroke: light-dark(#b3121f, #ff8f8f); stroke-width: 2; stroke-dasharray: 5 4 }
.nameplate rect { fill: none; stroke: var(--sketch); stroke-width: 1.3; stroke-dasharray: 5 4 }
.nameplate circle { fill: #fffaf0; stroke: #8d7048; stroke-width: 1.5 }
.nameplate text { fill: var(--ink) }

@keyframes stream {
  to { stroke-dashoffset: -12 }
}

@keyframes tremble {
  from { translate: -1.5px }
  to { translate: 1.5px }
}
