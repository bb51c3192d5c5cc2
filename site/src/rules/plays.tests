// Seasons for the tests of the rules to share.
import ./deeds { Deed }
import ./season { Season }
import ./wardrobe { Outfit }

pub const bare = Outfit {}

pub fn play(moves: [(Outfit, Deed)]) -> Season {
  var played = Season()
  for (outfit, deed) in moves { played.visit(outfit, deed) }
  played
}

pub fn five_chores() -> Season {
  play([
    (bare, :sweep_crumbs),
    (bare, :lick_stamps),
    (bare, :wash_glasses),
    (bare, :rinse_brushes),
    (bare, :turn_pages),
  ])
}
