// The valley behind a bridge. It runs far beyond the picture's bounds, to fill a wide window.

pub view Scenery(middle: F64) {
  <g transform="translate({middle} 0)" aria-hidden="true">
    <circle class="halo" cx="330" cy="-205" r="64"/>
    <circle class="sun" cx="330" cy="-205" r="36"/>
    for shift in [-3200, -1600, 0, 1600, 3200] {
      <g transform="translate({shift} 0)">
        <path
          class="far"
          d="M-801 0V-190Q-700-270-590-215T-400-190T-190-120T20-125T230-135T470-185T660-215T801-190V0Z"
        />
        <path
          class="middle"
          d="M-801 0V-110Q-660-170-500-115T-220-62T60-48T340-78T620-105T801-110V0Z"
        />
        <Village/>
        <path class="near" d="M-801 0V-50Q-620-84-450-48T-120-20T200-22T520-46T801-50V0Z"/>
        for (x, size) in [
          (-690, 1.2), (-655, 0.9), (-470, 1.1), (-444, 0.8), (-300, 0.6), (290, 0.6), (470, 0.9),
          (498, 1.25), (700, 1.0),
        ]
            key x {
          <path
            class="cypress"
            transform="translate({x} -14) scale({size})"
            d="M-1.5 0V-6C-15-10-9-46 0-74C9-46 15-10 1.5-6V0Z"
          />
        }
      </g>
    }
    <rect class="earth" x="-4000" y="0" width="8000" height="400"/>
    <rect class="grass" x="-4000" y="-2" width="8000" height="8"/>
  </g>
}

view Village() {
  <g transform="translate(-560 -126)">
    <path class="house" d="M-34 6V-12H-10V-38H2V-16H30V14Z"/>
    <path class="roof" d="M-37-12L-31-20H-10V-12ZM-13-38L-4-50L5-38ZM2-16V-24H26L33-16Z"/>
  </g>
}
