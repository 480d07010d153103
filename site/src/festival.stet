// The flags that go up on a finished bridge.
import ./layout { Layout }
import ./plan { Part }

pub view Bunting(parts: [Part], layout: Layout) {
  for id, spot in layout.spots key id {
    if parts[id].is_pier() or parts.any(other => other.base == id) { continue }
    half = spot.width / 2.0
    flags = 6 * Int(parts[id].span)
    <g class="bunting" transform="translate({spot.x} {spot.top})">
      <path class="pole" d="M{-half} 0V-44M{half} 0V-44"/>
      <path class="line" d="M{-half} -42Q0 -10 {half} -42"/>
      for i in 0..flags {
        along = (2.0 * F64(i) + 1.0) / F64(flags) - 1.0
        <path
          class="flag color-{i % 3}"
          d="M{along * half - 6.0} {-26.0 - 16.0 * along * along}h12l-6 15Z"
        />
      }
    </g>
  }
}
