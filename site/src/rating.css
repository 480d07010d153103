.rating { display: inline-flex; gap: 0.1em; color: light-dark(#a39a8b, #7a7166) }
.earned { color: #b97c00 }
.earned :global(svg) { fill: #f7bd3c }
