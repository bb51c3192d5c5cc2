// A neighbor's chart, which shows why it takes the crab for who it does.
import ../art/cast { IdentityFigure }
import ../rules/citizens { Identity, Neighbor }
import ../rules/senses { Point, Sense, chart_reach, point }
import ../rules/wardrobe { Outfit }
import ../words/names { seeming }

const tile = 20

pub view Chart(neighbor: Neighbor, outfit: Outfit) {
  live sense = neighbor.sense
  live spot = outfit.position(@sense)

  <figure class="chart">
    <figcaption><b>{neighbor.label}</b>" goes by {@sense.name}"</figcaption>
    <svg
      viewBox="-130 -130 260 260"
      role="img"
      aria-label="To {neighbor.label}, you are closest to {seeming(neighbor.recognize(outfit))}"
    >
      <Territories neighbor={neighbor}/>
      <text y="-116">{@sense.up}</text>
      <text y="126">{@sense.down}</text>
      <text transform="rotate(-90)" y="-116">{@sense.left}</text>
      <text transform="rotate(90)" y="-116">{@sense.right}</text>
      for identity in neighbor.acquaintances() { <Landmark identity={identity} sense={@sense}/> }
      <polyline class="trail" points={trail(outfit, @sense)}/>
      <circle class="marker" cx={x_of(@spot)} cy={y_of(@spot)} r="8"/>
    </svg>
  </figure>
}

// Each tile gets its color from the rule itself, so the chart can't disagree with the neighbor.
view Territories(neighbor: Neighbor) {
  for x in -chart_reach..=chart_reach {
    for y in -chart_reach..=chart_reach {
      spot = point(x, y)
      <rect
        class="tile tint-{neighbor.closest_to(spot).name}"
        x={x_of(spot) - tile / 2}
        y={y_of(spot) - tile / 2}
        width={tile}
        height={tile}
      />
    }
  }
}

view Landmark(identity: Identity, sense: Sense) {
  live spot = identity.position(sense)

  <g transform="translate({x_of(@spot)} {y_of(@spot)}) scale(0.24) translate(0 85)">
    <title>{identity.label}</title>
    <IdentityFigure identity={identity}/>
  </g>
}

// A line from the bare crab to the dressed one, with a leg for each piece.
fn trail(outfit: Outfit, sense: Sense) -> Text {
  var so_far = Outfit {}, corners = "0,0"
  for piece in outfit.pieces() {
    so_far = so_far.wearing(piece)
    spot = so_far.position(sense)
    corners.add(" {x_of(spot)},{y_of(spot)}")
  }

  corners
}

fn x_of(spot: Point) -> Int { spot.x * tile }

fn y_of(spot: Point) -> Int { -spot.y * tile }
