import ./cloakroom { rehearse }
import ./plays { bare, play }
import ./wardrobe { Outfit }

// Polly takes this for the Admiral, and Otto for the Diva.
const mixed = Outfit { head: :fire_sponge, back: :violet_frill, claws: :vent_stones }

fn credits(season: Season, witness: Neighbor) -> List<Identity> {
  memories(season).filter(it => it.witness == witness).map(it => it.credited_to())
}

test "two witnesses credit one deed to two celebrities" {
  season = play([(bare, :wash_glasses), (mixed, :climb_cake)])
  expect credits(season, :polly) == [Identity.admiral]
  expect credits(season, :otto) == [Identity.diva]
  expect credits(season, :maureen) == [Identity.you]
  expect credits(season, :finn).is_empty()
}

test "evidence moves the earlier deeds of that disguise, and of no other" {
  bishop = Outfit { head: :tube_sponge }
  season = play([(bishop, :climb_cake), (mixed, :order_queue), (bishop, :bless_dough)])
  expect credits(season, :polly) == [Identity.you, :admiral, :you]
  expect memories(season)[0].evidence == some(:slip(:third, :tube_sponge))
  expect memories(season)[0].taken_for == :bishop
}

test "evidence doesn't reach forward to later deeds" {
  season = play([(mixed, :order_queue), (mixed, :climb_cake)])
  expect credits(season, :polly) == [Identity.you, :admiral]
}

test "a deed keeps the first evidence that moved it, when the disguise is seen through again" {
  season = play([
    (mixed, :order_queue),
    (bare, :lick_stamps),
    (mixed, :climb_cake),
    (bare, :wash_glasses),
    (bare, :turn_pages),
  ])
  at_the_ball = rehearse(season, mixed)
  expect recall(at_the_ball, 0, :polly).evidence is some(:double(:first))
  expect recall(at_the_ball, 2, :polly).evidence is some(:double_at_ball)
}

test "at the ball, only those who see double change their minds" {
  var season = play([
    (bare, :wash_glasses),
    (mixed, :climb_cake),
    (bare, :rinse_brushes),
    (bare, :turn_pages),
    (bare, :lick_stamps),
  ])

  // Polly takes both of these for the Admiral, but Otto takes only the first for the Diva.
  season.enter_ball(Outfit { claws: :vent_stones, back: :staghorn })
  expect credits(season, :polly) == [Identity.you]
  expect credits(season, :otto) == [Identity.you, :you]

  season.turn_back()
  season.enter_ball(Outfit { head: :fire_sponge })
  expect credits(season, :polly) == [Identity.you]
  expect credits(season, :otto) == [Identity.diva, :you]
}
