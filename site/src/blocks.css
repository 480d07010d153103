.block {
  fill: var(--block, #f0ddb6);
  stroke: #8d7048;
  stroke-linejoin: round;
  transform-box: fill-box;
  transform-origin: center;
  animation: lay 0.18s calc(0.1s + var(--order) * 50ms) backwards;
  transition: translate 0.4s, rotate 0.4s;
}
.block:nth-of-type(3n) { fill: var(--block, #e6cea0) }
.block:nth-of-type(4n + 1) { fill: var(--block, #f5e7c8) }

/* This isn't a transition, since a block may be laid by the very move that brings it down. */
.fallen {
  transition: none;
  animation:
    lay 0.18s backwards,
    tumble 0.7s calc(var(--fall-delay) + var(--order) * 35ms) var(--drop) backwards;
}

@keyframes lay {
  from { opacity: 0 }
}

@keyframes tumble {
  from { translate: 0 0; rotate: 0deg }
}
