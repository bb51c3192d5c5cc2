// Shapes that many of the drawings share.
import math

// A thick line with an outline of its own, for a leg, a branch or a tentacle.
pub view Limb(d: Str, color: Literal, width: Int = 8) {
  <path fill="none" d={d} stroke-width={width + 6}/>
  <path fill="none" d={d} stroke-width={width} stroke={color}/>
}

pub view Eye(x: Int, y: Int, size: Int = 10) {
  <g transform="translate({x} {y})">
    <g class="eye">
      <circle fill="#fff" r={size}/>
      <circle class="flat" fill="#22304a" cy="1" r={size / 2}/>
      <circle class="flat" fill="#fff" cx={size / 5} cy={-size / 6} r={F64(size) / 6.0}/>
    </g>
  </g>
}

// A star around the origin, whose points reach from `inner` to `outer`.
pub fn star(points: Int, inner: F64, outer: F64) -> Text {
  corners = List.filled_by(2 * points, i => {
    angle = F64(i) * math.pi / F64(points)
    reach = if i % 2 == 0 { outer } else { inner }
    "{(reach * angle.sin()).to_fixed(1)} {(-reach * angle.cos()).to_fixed(1)}"
  })

  "M{corners.join(" L")}Z"
}

// Round spots, such as a sponge's pores. Each is an x, a y and a radius.
pub view Spots(color: Literal, at: [(Int, Int, Int)]) {
  for i, spot in at key i {
    <circle class="flat" fill={color} cx={spot.0} cy={spot.1} r={spot.2}/>
  }
}
