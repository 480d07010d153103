@import "stet/look";

@palette { color: #a8481c; gray: warm }

:root {
  --font-heading: "Iowan Old Style", "Palatino Linotype", Palatino, Georgia, "Liberation Serif", serif;
  --font-size: 1rem;
  --sky: light-dark(#bfdbe6, #161c36);
  --horizon: light-dark(#fbefd5, #6a5670);
  --paper: light-dark(#fbf5e8, #1d1916);
  --ink: #33261a;
  --sketch: light-dark(#4d463d, #ddd6c8);
  --thrust: #c8451a;
  --load: #2569a8;
  --drop: cubic-bezier(0.55, 0, 0.95, 0.6);
}

.diagram { font-size: 14px; font-weight: 700; text-anchor: middle }
.diagram text, .diagram tspan { dominant-baseline: central }

@keyframes crumble {
  to { opacity: 0; transform: translateY(50px) }
}

@media (prefers-reduced-motion: reduce) {
  svg * {
    animation-duration: 0s !important;
    animation-delay: 0s !important;
    transition: none !important;
  }
}
