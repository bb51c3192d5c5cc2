// Picks the right drawing for anyone on the reef, whole, on a stage or as a round portrait.
import ../rules/citizens { Identity, Neighbor }
import ../rules/wardrobe { Outfit }
import ./celebrities
import ./crab { Crab }
import ./neighbors

pub view IdentityFigure(identity: Identity) {
  <g class="inked">
    match identity {
      :admiral => <celebrities.Admiral/>
      :duchess => <celebrities.Duchess/>
      :bishop => <celebrities.Bishop/>
      :diva => <celebrities.Diva/>
      :taxman => <celebrities.Taxman/>
      :you => <Crab outfit={Outfit {}}/>
    }
  </g>
}

view NeighborFigure(neighbor: Neighbor) {
  <g class="inked">
    match neighbor {
      :polly => <neighbors.Polly/>
      :otto => <neighbors.Otto/>
      :maureen => <neighbors.Maureen/>
      :pablo => <neighbors.Pablo/>
      :shelley => <neighbors.Shelley/>
      :finn => <neighbors.Finn/>
    }
  </g>
}

// A neighbor who stands on a stage, turned toward its middle. `shadow` has the shadow's two radii,
// and `head_start` puts its bobbing out of step. The children are drawn from between its feet.
pub view NeighborOnStage(
  neighbor: Neighbor,
  x: Int,
  y: Int,
  scale: F64,
  shadow: (Int, Int),
  head_start: Duration = 0ms,
  children: view(),
) {
  <g transform="translate({x} {y})">
    <ellipse class="shadow" rx={shadow.0} ry={shadow.1}/>
    <g transform="scale({if x > 450 { -scale } else { scale }} {scale})">
      <g class="bobbing" style.animation-delay="{-head_start.ms()}ms">
        <NeighborFigure neighbor={neighbor}/>
      </g>
    </g>
    children()
  </g>
}

// A square around the face, as a viewBox.
table identity_frame(identity: Identity) -> Str {
  :admiral => "-66 -208 132 132"
  :duchess => "-66 -156 132 132"
  :bishop  => "-66 -214 132 132"
  :diva    => "-84 -170 168 168"
  :taxman  => "-70 -136 140 140"
  :you     => "-86 -146 172 172"
}

table neighbor_frame(neighbor: Neighbor) -> Str {
  :polly   => "-58 -186 152 152"
  :otto    => "-68 -174 140 140"
  :maureen => "-60 -194 128 128"
  :pablo   => "-52 -182 128 128"
  :shelley => "-76 -164 152 152"
  :finn    => "-56 -194 136 136"
}

pub view IdentityPortrait(identity: Identity) {
  <svg class="portrait tint-{identity.name}" viewBox={identity_frame(identity)} aria-hidden="true">
    <IdentityFigure identity={identity}/>
  </svg>
}

pub view NeighborPortrait(neighbor: Neighbor) {
  <svg class="portrait" viewBox={neighbor_frame(neighbor)} aria-hidden="true">
    <NeighborFigure neighbor={neighbor}/>
  </svg>
}
