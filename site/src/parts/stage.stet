// The picture of a room, with the crab in the middle and a neighbor on each side.
import ../art/cast { IdentityFigure, NeighborOnStage }
import ../art/crab { Crab }
import ../art/scenery { Scenery }
import ../rules/calendar { Ball }
import ../rules/citizens { Identity, Neighbor }
import ../rules/deeds { Place }
import ../rules/visits { Visit }
import ../rules/wardrobe { Outfit }
import ../words/names { caption }

// The room as it will be if the crab goes in wearing this.
pub view Room(place: Place, outfit: Outfit) {
  <Setting place={place}>
    <g transform="translate(450 372) scale(1.1)"><Crab outfit={outfit}/></g>
    <Thoughts place={place} outfit={outfit} undeceived={[]}/>
  </Setting>
}

// The room just after a deed.
pub view Aftermath(ball: Ball, visit: Visit) {
  live place = visit.deed.place
  live has_caller = ball.calls_at(visit.tide) == @place
  live undeceived = @place.witnesses().filter(it => visit.evidence_for(ball, it) is not none)

  <Setting place={@place}>
    if @has_caller {
      <g transform="translate(580 366)">
        <g class="entering caller"><IdentityFigure identity={ball.caller(visit.tide)}/></g>
      </g>
    }
    <g transform={if @has_caller { "translate(360 372)" } else { "translate(450 372) scale(1.1)" }}>
      <Crab outfit={visit.outfit} loose={visit.loose_slot()}/>
    </g>
    <Thoughts place={@place} outfit={visit.outfit} undeceived={@undeceived}/>
  </Setting>
}

view Setting(place: Place, children: view()) {
  <svg
    class="stage"
    viewBox="0 0 900 400"
    role="img"
    aria-label="{place.host.label} and {place.onlooker.label} at the {place.label}"
  >
    <Scenery place={place}/>
    <Witness key={place.host.name} neighbor={place.host} x={120}/>
    <Witness key={place.onlooker.name} neighbor={place.onlooker} x={780}/>
    children()
  </svg>
}

view Witness(neighbor: Neighbor, x: Int) {
  <NeighborOnStage neighbor={neighbor} x={x} y={362} scale={1.0} shadow={(70, 10)}>
    <text class="name-tag" y="27">"{neighbor.label} · {neighbor.sense.name}"</text>
  </NeighborOnStage>
}

view Thoughts(place: Place, outfit: Outfit, undeceived: [Neighbor]) {
  for neighbor in place.witnesses() {
    side = if neighbor == place.host { -1 } else { 1 }
    <g transform="translate({450 + 214 * side} 84)">
      <Thought
        of={neighbor.recognize(outfit)}
        lean={side}
        stamp={if undeceived.has(neighbor) { "IT’S A CRAB!" } else { "" }}
      />
    </g>
  }
}

// A bubble that shows who a neighbor takes the crab for. Its trail of small bubbles leans to the
// left for -1, hangs straight down for 0, and leans to the right for 1.
pub view Thought(of: Identity, lean: Int, stamp: Str = "") {
  live is_tall = of is :admiral | :bishop

  <g class="thought">
    <circle class="bubble" cx={lean * 66} cy={86 - 30 * lean.abs()} r="10"/>
    <circle class="bubble" cx={lean * 82} cy={106 - 30 * lean.abs()} r="6"/>
    <g key={of.name} class="popping">
      <circle class="bubble tint-{of.name}" r="66"/>
      <g transform="translate(0 {if @is_tall { 46 } else { 34 }}) scale(0.5)">
        <IdentityFigure identity={of}/>
      </g>
      <rect class="ribbon" x="-54" y="42" width="108" height="28" rx="14"/>
      <text class="ribbon-text" y="62">{caption(of)}</text>
    </g>
    if not stamp.is_empty() {
      half_width = 20 + 5 * stamp.char_count()
      <g class="stamp">
        <rect x={-half_width} y="-20" width={2 * half_width} height="40" rx="7"/>
        <text y="8">{stamp}</text>
      </g>
    }
  </g>
}
