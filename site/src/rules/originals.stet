// What each of the originals is left to live with.
import ./ball { worth }
import ./citizens { Identity }
import ./memories { Memory, memories }
import ./season { Season }
import ./wardrobe { Piece }

// Everything that anyone still credits to this identity.
pub fn left_with(season: Season, identity: Identity) -> List<Memory> {
  memories(season).filter(memory => memory.credited_to() == identity)
}

// What passed from this celebrity to the crab when the two were seen together at the ball.
pub fn reclaimed_from(season: Season, celebrity: Identity) -> List<Memory> {
  // Keep this a pattern. In a page built by Stet 56, `== some(:double_at_ball)` matches any
  // evidence.
  memories(season).filter(it => it.taken_for == celebrity and it.evidence is some(:double_at_ball))
}

// The pieces that someone is believed to have promised to wear. Each is listed once.
pub fn pieces_owed(season: Season, identity: Identity) -> List<Piece> {
  believed = left_with(season, identity)
  Piece.all.filter(piece => believed.any(memory => memory.deed.kind == :promise(piece)))
}

pub type Fate = untouched | adored | talked_about | disgraced

pub fn fate(season: Season, celebrity: Identity) -> Fate {
  believed = left_with(season, celebrity)
  is_thanked = believed.any(memory => worth(season, memory) > 0)
  is_blamed = believed.any(memory => worth(season, memory) < 0)
  match (is_thanked, is_blamed) {
    (false, false) => :untouched
    (true, false) => :adored
    (true, true) => :talked_about
    (false, true) => :disgraced
  }
}
