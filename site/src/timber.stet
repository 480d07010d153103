// The woodwork: the frame that holds an arch up, and the hoist that lowers its keystone.
import ./curve { Curve, outline }

// A frame that `is_struck` falls away and isn't seen again.
pub view Frame(curve: Curve, legs: F64, is_struck: Bool = false) {
  post = curve.half_width * 0.86 - 8.0

  <g class="frame" class.struck={is_struck}>
    <path class="brace" d="M{-post} 6L{post} {legs - 4.0}M{post} 6L{-post} {legs - 4.0}"/>
    <path class="prop left" d="M{-post} 2V{legs - 3.0}m-5 0h10"/>
    <path class="prop right" d="M{post} 2V{legs - 3.0}m-5 0h10"/>
    <g class="centering">
      for i, end in curve.trace(-0.66, 0.66, -4.0, steps: 4) key i {
        <path class="spoke" d="M0 1L{end.x} {end.y}"/>
      }
      <polygon points={outline(curve.trace(-1.0, 1.0, -3.5))}/>
    </g>
  </g>
}

pub view Hoist(curve: Curve, moves: Int) {
  foot = curve.at(0.24, curve.thickness)
  crown = curve.at(0.0, 0.0).y
  peak = crown - curve.thickness - 54.0

  <g class="hoist">
    <path class="rope" d="M0 {peak}v30"/>
    <path class="spoke" d="M{-foot.x} {foot.y}L0 {peak}L{foot.x} {foot.y}"/>
    <rect x="-39" y={crown + 14.0} width="78" height="22" rx="11"/>
    <text y={crown + 25.0}>"{moves} to go"</text>
  </g>
}
