.outline {
  fill: light-dark(#ffffff55, #ffffff10);
  stroke: var(--sketch);
  stroke-width: 1.3;
  stroke-dasharray: 1 4;
  stroke-linecap: round;
}

.block {
  fill: #f0ddb6;
  stroke: #8d7048;
  stroke-linejoin: round;
  transform-box: fill-box;
  transform-origin: center;
  animation: lay 0.18s calc(0.1s + var(--order) * 50ms) backwards;
}
.block:nth-of-type(3n) { fill: #e6cea0 }
.block:nth-of-type(4n + 1) { fill: #f5e7c8 }

.keystone {
  transition: translate 0.3s var(--drop);
  animation: drop 0.4s 0.4s var(--drop) backwards;
}
.keystone .block { fill: #f2b441 }

.wall { animation: lay 0.5s 0.15s backwards }
.face { fill: #d9bd8c }
.weathered { fill: #d3b582 }
.joints { fill: none; stroke: #bb9c69 }
.deck { fill: #f0ddb6 }
.shade { stroke: #8d7048; stroke-width: 1.2 }

@keyframes lay {
  from { opacity: 0 }
}

@keyframes drop {
  from { opacity: 0; transform: translateY(-44px) }
  25% { opacity: 1; transform: translateY(-44px) }
}
