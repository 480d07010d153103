// The valley behind a bridge. It runs far beyond the picture's bounds, to fill a wide window.

// Each has its x and its size.
const cypresses: List<(Int, F64)> = [
  (-690, 1.2), (-655, 0.9), (-470, 1.1), (-444, 0.8), (-322, 0.85), (-300, 0.6),
  (290, 0.6), (470, 0.9), (498, 1.25), (700, 1.0),
]

const clouds: List<(Int, Int)> = [(-520, -244), (-230, -226), (250, -184), (600, -240)]

pub view Scenery(middle: F64) {
  <g transform="translate({middle} 0)" aria-hidden="true">
    <circle class="halo" cx="310" cy="-205" r="56"/>
    <circle class="sun" cx="310" cy="-205" r="32"/>
    for shift in [-3200, -1600, 0, 1600, 3200] {
      <g transform="translate({shift} 0)"><Hills/></g>
    }
    <Earth/>
  </g>
}

view Hills() {
  for (x, y) in clouds key x {
    <path
      class="cloud"
      d="M{x} {y}h-50a10 10 0 0 1 4-18a19 19 0 0 1 36-7a14 14 0 0 1 22 9a8 8 0 0 1 4 16Z"
    />
  }
  <path
    class="far"
    d="M-801 0V-190Q-700-270-590-215T-400-190T-190-130T20-135T230-145T470-175T660-215T801-190V0Z"
  />
  <Village/>
  <path class="middle" d="M-801 0V-110Q-660-170-500-115T-220-62T60-48T340-78T620-105T801-110V0Z"/>
  <path class="near" d="M-801 0V-50Q-620-84-450-48T-120-20T200-22T520-46T801-50V0Z"/>
  for (x, size) in cypresses key x {
    <path
      class="cypress"
      transform="translate({x} -14) scale({size})"
      d="M-1.5 0V-6C-15-10-9-46 0-74C9-46 15-10 1.5-6V0Z"
    />
  }
}

view Village() {
  <g transform="translate(-560 -138)">
    <path class="house" d="M-34 24V-12H-10V-38H2V-16H30V24Z"/>
    <path class="roof" d="M-37-12L-31-20H-10V-12ZM-13-38L-4-50L5-38ZM2-16V-24H26L33-16Z"/>
    <path class="roof" d="M-6-32h4v8h-4zM9-9h4v6H9zM20-9h4v6h-4z"/>
  </g>
}

view Earth() {
  <pattern id="soil" width="260" height="130" patternUnits="userSpaceOnUse">
    <path class="stratum" d="M0 62Q65 44 130 62T260 62V130H0Z"/>
    <path class="stratum" d="M0 100Q65 114 130 100T260 100V130H0Z"/>
    <path class="pebbles" d="M24 28h5M88 80h8M150 34h2M196 88h3M226 46h7M52 116h4M128 112h1"/>
  </pattern>
  <rect class="earth" x="-4000" y="0" width="8000" height="130"/>
  <rect fill="url(#soil)" x="-4000" y="0" width="8000" height="130"/>
  <rect class="grass" x="-4000" y="-2" width="8000" height="8"/>
}
