.bunting { animation: raise 0.7s 0.6s backwards }
.pole { stroke: #96561f; stroke-width: 3; stroke-linecap: round }
.line { fill: none; stroke: var(--sketch) }

.flag { transform-box: fill-box; transform-origin: top; animation: flutter 1.1s ease-in-out infinite alternate }
.color-0 { fill: var(--thrust) }
.color-1 { fill: #f2b441; animation-delay: -0.4s }
.color-2 { fill: var(--load); animation-delay: -0.8s }

@keyframes raise {
  from { opacity: 0; translate: 0 16px }
}

@keyframes flutter {
  from { transform: skewX(-14deg) }
  to { transform: skewX(14deg) }
}
