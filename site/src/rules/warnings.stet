// Why a promise may be one that the crab can't keep. A warning is only advice, and no other rule
// looks at it.
import ./season { Season }
import ./visits { Visit }
import ./wardrobe { Outfit, Piece }

// This covers the imported files too. A file of rules needs the line if no other one imports it.
must not panic

pub type Warning = not_owned_yet | too_late | clashes_with(Piece)

// What the card for the season's next visit warns of.
pub fn warnings(season: Season, visit: Visit) -> List<Warning> {
  spec is_open = visit.is_allowed() and not season.has_done(visit.deed)
  spec is_lacking = is_open and visit.deed.kind is :promise(piece) and not season.owns(piece)
  claim result.has(:not_owned_yet) == (is_lacking and Int(visit.tide) < 4)
  claim result.has(:too_late) == (is_lacking and Int(visit.tide) == 4)
  claim every other: Piece {
    result.has(:clashes_with(other))
      == (is_open
        and visit.deed.kind is :promise(piece)
        and other != piece
        and other.slot == piece.slot
        and any earlier in season.visits { earlier.deed.kind == :promise(other) })
  }

  // Each warning is given once, and a clash follows any other.
  claim every later in 1..result.size {
    result[later] is :clashes_with(_) and not result[..later].has(result[later])
  }

  :promise(owed) = visit.deed.kind else return []
  if not visit.is_allowed() or season.has_done(visit.deed) { return [] }

  var found = List<Warning>()
  if not season.owns(owed) {
    found.push(if visit.tide == :fifth { :too_late } else { :not_owned_yet })
  }

  for earlier in season.visits {
    :promise(promised) = earlier.deed.kind else continue
    if promised != owed and promised.slot == owed.slot { found.push(:clashes_with(promised)) }
  }

  found
}

// However the season goes on, a card was right to say that a promise couldn't be kept.
pub proof fn no_false_alarm(
  season: Season,
  visit: Visit,
  owed: Piece,
  whole: Season,
  worn: Outfit,
) {
  require visit.deed.kind == :promise(owed) and whole.ball_outfit == worn
  require season.visits.size < whole.visits.size and whole.visits[season.visits.size] == visit
  require every i, earlier in season.visits { whole.visits[i] == earlier }

  claim if warnings(season, visit).has(:too_late) { not worn.has(owed) }
  claim every other: Piece {
    if warnings(season, visit).has(:clashes_with(other)) {
      not (worn.has(owed) and worn.has(other))
    }
  }
}

// An open promise with no warning can be kept, without taking off anything promised earlier.
pub proof fn no_hidden_trap(season: Season, visit: Visit, owed: Piece, worn: Outfit) {
  require visit.deed.kind == :promise(owed)
    and visit.is_allowed()
    and not season.has_done(visit.deed)
  require warnings(season, visit).is_empty()

  claim season.wearable(worn.wearing(owed)).has(owed)
  claim every earlier in season.visits {
    if earlier.deed.kind is :promise(other) and worn.has(other) { worn.wearing(owed).has(other) }
  }
}
