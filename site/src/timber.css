.frame, .hoist {
  fill: none;
  stroke: var(--timber, light-dark(#96561f, #c07c3c));
  stroke-width: 6;
  stroke-linecap: round;
  stroke-linejoin: round;
}
.spoke, .brace { stroke-width: 3.2 }
.brace { opacity: 0.75 }

.rope { stroke: var(--sketch); stroke-width: 1.5 }
.hoist rect { fill: #fffaf0; stroke-width: 2 }
.hoist text { fill: var(--ink); stroke: none }

.prop { transform-box: fill-box; transform-origin: bottom }
.struck { opacity: 0; visibility: hidden; transition: opacity 0.3s 0.35s, visibility 0s 0.65s }
.struck > * { transition: all 0.5s var(--drop) }
.struck .left { rotate: -75deg }
.struck .right { rotate: 75deg }
.struck .brace { opacity: 0; transition-duration: 0.15s }
.struck .centering { translate: 0 70px; rotate: 4deg }
