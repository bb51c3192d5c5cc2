// The picture of the ball, with three neighbors on each side of whoever has the floor.
import ../art/cast { NeighborFigure }
import ../art/scenery { BallroomScenery }
import ../rules/citizens { Neighbor }

// `overhead` draws what's above each neighbor, around the origin.
pub view Ballroom(label: Str, overhead: view(Neighbor), children: view()) {
  <svg class="stage" viewBox="0 0 900 400" role="img" aria-label={label}>
    <BallroomScenery/>
    for i, neighbor in Neighbor.all key i {
      is_left = i < 3
      x = if is_left { 58 + 108 * i } else { 302 + 108 * i }
      <g transform="translate({x} 358)">
        <ellipse class="shadow" rx="44" ry="7"/>
        <g transform="scale({if is_left { 0.6 } else { -0.6 }} 0.6)">
          <g class="bobbing" style.animation-delay="{-700 * i}ms">
            <NeighborFigure neighbor={neighbor}/>
          </g>
        </g>
        <text class="name-tag" y="28">{neighbor.label}</text>
        <g transform="translate(0 -204) scale(0.74)">overhead(neighbor)</g>
      </g>
    }
    children()
  </svg>
}
