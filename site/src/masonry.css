.outline {
  fill: light-dark(#ffffff55, #ffffff10);
  stroke: var(--sketch);
  stroke-width: 1.3;
  stroke-dasharray: 1 4;
  stroke-linecap: round;
}

.keystone {
  --block: #f2b441;
  transition: translate 0.3s var(--drop);
  animation: drop 0.4s 0.4s var(--drop) backwards;
}

.wall { animation: fill-in 0.5s 0.15s backwards }
.falling .wall, .falling :global(.frame:not(.struck)), .falling :global(.hoist) {
  animation: crumble 0.55s var(--fall-delay) var(--drop) forwards;
}
.falling .keystone { transition-delay: var(--fall-delay) }

.face { fill: #d9bd8c }
.weathered { fill: #d3b582 }
.joints { fill: none; stroke: #bb9c69 }
.deck { fill: #f0ddb6 }
.shade { stroke: #8d7048; stroke-width: 1.2 }

@keyframes fill-in {
  from { opacity: 0 }
}

@keyframes drop {
  from { opacity: 0; transform: translateY(-44px) }
  25% { opacity: 1; transform: translateY(-44px) }
}
