// The master mason, who watches from beside the first pier.
import ./game { Outcome }

table arms(outcome: Outcome) -> Str {
  :building  => "M-4-22L-7-13M4-22L9-18L12-23"
  :finished  => "M-4-22L-11-33M4-22L11-33"
  :fallen(_) => "M-4-22L-10-27L-5-32M4-22L10-27L5-32"
}

pub view Mason(outcome: Outcome) {
  <g transform="translate(-48 0)" aria-hidden="true">
    <g class.cheering={outcome is :finished}>
      <path class="legs" d="M-2-11L-3-1M2-11L3-1"/>
      <path class="arms" d={arms(outcome)}/>
      <path class="tunic" d="M-4-24H4L6-9H-6Z"/>
      <circle class="head" cy="-28" r="4.2"/>
      <path class="hat" d="M-8-30Q0-39 8-30Z"/>
    </g>
  </g>
}
