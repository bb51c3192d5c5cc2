// The picture of a room, with the crab in the middle and a neighbor on each side.
import ../art/cast { IdentityFigure, NeighborFigure }
import ../art/crab { Crab }
import ../art/scenery { Scenery }
import ../rules/citizens { Identity, Neighbor }
import ../rules/deeds { Place }
import ../rules/wardrobe { Outfit }
import ../words/names { caption }

pub view Room(place: Place, outfit: Outfit) {
  <svg class="stage" viewBox="0 0 900 400" role="img" aria-label="The {place.label}">
    <Scenery place={place}/>
    <Standing neighbor={place.host} x={120} y={362}/>
    <Standing neighbor={place.onlooker} x={780} y={362}/>
    <g transform="translate(450 372) scale(1.1)"><Crab outfit={outfit}/></g>
    <Thought thinker={place.host} of={place.host.recognize(outfit)} x={236} y={84} lean={-1}/>
    <Thought
      thinker={place.onlooker}
      of={place.onlooker.recognize(outfit)}
      x={664}
      y={84}
      lean={1}
    />
  </svg>
}

// A neighbor, turned toward the middle of the stage, with a name tag.
pub view Standing(neighbor: Neighbor, x: Int, y: Int, scale: F64 = 1.0) {
  <g key={neighbor.name} transform="translate({x} {y})">
    <ellipse class="shadow" rx={70.0 * scale} ry={10.0 * scale}/>
    <g transform="scale({if x > 450 { -scale } else { scale }} {scale})">
      <g class="bobbing"><NeighborFigure neighbor={neighbor}/></g>
    </g>
    <text class="name-tag" y="27">"{neighbor.label} · {neighbor.sense.name}"</text>
  </g>
}

// A bubble that shows who a neighbor takes the crab for. Its trail of small bubbles leans to the
// left for -1 and to the right for 1.
pub view Thought(thinker: Neighbor, of: Identity, x: Int, y: Int, lean: Int, scale: F64 = 1.0) {
  <g class="thought" data-thinker={thinker.name} transform="translate({x} {y}) scale({scale})">
    <circle class="bubble" cx={lean * 66} cy={86 - 30 * lean.abs()} r="10"/>
    <circle class="bubble" cx={lean * 82} cy={106 - 30 * lean.abs()} r="6"/>
    <g key={of.name} class="popping">
      <circle class="bubble tint-{of.name}" r="66"/>
      <g
        transform={
          if of is :admiral | :bishop {
            "translate(0 46) scale(0.5)"
          } else {
            "translate(0 34) scale(0.52)"
          }
        }
      >
        <IdentityFigure identity={of}/>
      </g>
      <rect class="ribbon" x="-54" y="42" width="108" height="28" rx="14"/>
      <text class="ribbon-text" y="62">{caption(of)}</text>
    </g>
  </g>
}
