// What each of the originals is left to live with.
import ./citizens { Identity }
import ./hearts { worth }
import ./memories { Memory, credit, is_in_order, memories }
import ./season { Season }
import ./wardrobe { Piece }

// Everything that anyone still credits to this identity.
pub fn left_with(season: Season, identity: Identity) -> List<Memory> {
  claim is_in_order(result)
  claim every memory: Memory {
    result.has(memory) == (memories(season).has(memory) and memory.credited_to() == identity)
  }

  memories(season).filter(memory => memory.credited_to() == identity)
}

// What passed from this celebrity to the crab when the two were seen together at the ball.
pub fn reclaimed_from(season: Season, celebrity: Identity) -> List<Memory> {
  claim is_in_order(result)
  claim every memory: Memory {
    result.has(memory)
      == (memories(season).has(memory)
        and memory.taken_for == celebrity
        and memory.evidence == some(:double_at_ball))
  }

  // Keep this a pattern. In a page built by Stet 56, `== some(:double_at_ball)` matches any
  // evidence.
  memories(season).filter(it => it.taken_for == celebrity and it.evidence is some(:double_at_ball))
}

// The pieces that someone is believed to have promised to wear. Each is listed once.
pub fn pieces_owed(season: Season, identity: Identity) -> List<Piece> {
  claim result == Piece.all.filter(piece => is_held_to(season, identity, piece))

  // Either witness is enough to hold someone to a promise.
  claim every at, visit in season.visits {
    place = visit.deed.place
    is_believed =
      credit(season, at, place.host) == identity or credit(season, at, place.onlooker) == identity
    if is_believed and visit.deed.kind is :promise(piece) { result.has(piece) }
  }

  believed = left_with(season, identity)
  prove every piece: Piece {
    believed.any(memory => memory.deed.kind == :promise(piece))
      == is_held_to(season, identity, piece)
  }

  Piece.all.filter(piece => believed.any(memory => memory.deed.kind == :promise(piece)))
}

spec fn is_held_to(season: Season, identity: Identity, piece: Piece) -> Bool {
  any memory in memories(season) {
    memory.credited_to() == identity and memory.deed.kind == :promise(piece)
  }
}

pub type Fate = untouched | adored | talked_about | disgraced

pub fn fate(season: Season, celebrity: Identity) -> Fate {
  spec has_thanks = any memory in memories(season) {
    memory.credited_to() == celebrity and worth(season, memory) > 0
  }

  spec has_blame = any memory in memories(season) {
    memory.credited_to() == celebrity and worth(season, memory) < 0
  }

  claim (result is :adored | :talked_about) == has_thanks
  claim (result is :disgraced | :talked_about) == has_blame

  believed = left_with(season, celebrity)
  is_thanked = believed.any(memory => worth(season, memory) > 0)
  is_blamed = believed.any(memory => worth(season, memory) < 0)
  match (is_thanked, is_blamed) {
    (false, false) => :untouched
    (true, false) => :adored
    (true, true) => :talked_about
    (false, true) => :disgraced
  }
}
