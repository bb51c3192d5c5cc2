// The picture of the ball, with three neighbors on each side of whoever has the floor.
import ../art/cast { NeighborOnStage }
import ../art/scenery { BallroomScenery }
import ../rules/citizens { Neighbor }

// `overhead` draws what's above each neighbor, around the origin.
pub view Ballroom(label: Str, overhead: view(Neighbor), children: view()) {
  <svg class="stage" viewBox="0 0 900 400" role="img" aria-label={label}>
    <BallroomScenery/>
    for i, neighbor in Neighbor.all key i {
      <NeighborOnStage
        neighbor={neighbor}
        x={if i < 3 { 58 + 108 * i } else { 302 + 108 * i }}
        y={358}
        scale={0.6}
        shadow={(44, 7)}
        head_start={700ms * i}
      >
        <text class="name-tag" y="28">{neighbor.label}</text>
        <g transform="translate(0 -204) scale(0.74)">overhead(neighbor)</g>
      </NeighborOnStage>
    }
    children()
  </svg>
}
