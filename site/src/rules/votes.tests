import ./citizens { Identity }
import ./cloakroom { rehearse }
import ./deeds { Deed }
import ./hearts { reputation }
import ./plays { bare, five_chores, perfect_ball_outfit, perfect_moves, play }
import ./wardrobe { Outfit }

fn your_hearts(season: Season) -> List<Int> { Neighbor.all.map(it => hearts(season, :you, it)) }

test "one heart isn't enough for a vote" {
  season = rehearse(five_chores(), bare)
  expect your_hearts(season) == [1, 1, 1, 1, 1, 0]
  expect votes(season) == 0 and ending(season) == :turned_away
}

test "all six votes can be won" {
  season = rehearse(play(perfect_moves), perfect_ball_outfit)
  expect your_hearts(season) == [2, 2, 2, 2, 2, 2]
  expect ending(season) == :guest_of_honor

  // The Diva is left with Otto's grudge, the Bishop with Shelley's and the Taxman with Finn's.
  expect Identity.all.map(it => reputation(season, it)) == [0, 0, -3, -2, -2, 12]
}

test "four votes get an invitation, and three don't" {
  undisguised = rehearse(play(perfect_moves), bare)
  expect your_hearts(undisguised) == [2, 0, 0, 2, 3, 2]
  expect ending(undisguised) == :invited

  // Shelley sees two Bishops, and realizes who was in the tuba.
  found_out = rehearse(play(perfect_moves), Outfit { head: :tube_sponge })
  expect your_hearts(found_out) == [2, 0, 0, 2, 0, 2]
  expect ending(found_out) == :turned_away
}

test "five votes get an invitation, but not the place of honor" {
  season = rehearse(play(perfect_moves), Outfit { head: :fire_sponge, back: :staghorn })
  expect your_hearts(season) == [2, 2, 0, 2, 2, 2]
  expect ending(season) == :invited
}

// Tries every set of deeds from here on. Their order makes no difference to a bare crab.
fn most_honest_votes(season: Season, deeds: [Deed]) -> Int {
  if season.tide() is none { return votes(rehearse(season, bare)) }
  var most = 0
  for i, deed in deeds {
    var next = copy season
    next.visit(bare, deed) catch _ { panic("a bare crab may do this") }
    most = max(most, most_honest_votes(next, deeds[i + 1..]))
  }

  most
}

test "a crab who never dresses up can't get in" {
  expect most_honest_votes(Season(:reef), Deed.all.filter(deed => deed.needs is none)) == 3
}
