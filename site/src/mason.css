.legs, .arms { fill: none; stroke-width: 2.8; stroke-linecap: round; stroke-linejoin: round }
.legs { stroke: light-dark(#4a3826, #a58f75) }
.arms { stroke: #d9a273 }
.head { fill: #d9a273 }
.tunic { fill: #8e3b4a }
.hat { fill: #f2d580 }
.cheering { animation: hop 0.28s 0.6s 10 alternate ease-out }

@keyframes hop {
  to { translate: 0 -9px }
}
