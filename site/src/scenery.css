.sun { fill: light-dark(#fffaf0, #e9e6d8) }
.halo { fill: light-dark(#fffaf066, #e9e6d814) }
.far { fill: light-dark(#c3d0cf, #3d4666) }
.middle { fill: light-dark(#aec2b0, #34425a) }
.near { fill: light-dark(#9bb489, #2d4149) }
.cypress { fill: light-dark(#5f8262, #1e3035) }
.house { fill: light-dark(#e9e4d3, #59607a) }
.roof { fill: light-dark(#cfa08a, #4a4158) }
.grass { fill: light-dark(#728f4e, #39523c) }
.earth { fill: light-dark(#7d6248, #332923) }
.stratum { fill: #00000018 }
.pebbles { stroke: #ffffff14; stroke-width: 6; stroke-linecap: round }
.cloud { fill: light-dark(#ffffffaa, #ffffff12) }
