test "a host allows a celebrity's deed only to someone it takes for that celebrity" {
  admiral = Outfit { head: :fire_sponge }
  expect Visit { tide: :first, outfit: admiral, deed: :order_queue }.is_allowed()
  expect not Visit { tide: :first, outfit: admiral, deed: :bless_dough }.is_allowed()
  expect not Visit { tide: :first, outfit: Outfit {}, deed: :order_queue }.is_allowed()
  expect Visit { tide: :first, outfit: Outfit {}, deed: :climb_cake }.is_allowed()
}

test "the real Admiral gives the game away only to those who took the crab for him" {
  outfit = Outfit { head: :fire_sponge, back: :violet_frill, claws: :vent_stones }
  visit = Visit { tide: :first, outfit, deed: :order_queue }
  expect visit.evidence_for(:reef, :polly) == some(:double(:first))

  // Otto sees the Diva. Pablo would see the Admiral, but he isn't there.
  expect visit.evidence_for(:reef, :otto) is none
  expect visit.evidence_for(:reef, :pablo) is none
  expect Visit { ..visit, tide: :second }.evidence_for(:reef, :polly) is none
}

test "a piece that comes loose is evidence only to those for whom it made the difference" {
  // Without the tube sponge the crab is no longer gold, but it's as wide and smooth as before.
  outfit = Outfit { head: :tube_sponge, back: :kelp_cloak, claws: :sand_dollars }
  visit = Visit { tide: :second, outfit, deed: :bless_dough }
  expect Neighbor.otto.recognize(outfit) == :taxman
  expect visit.evidence_for(:reef, :otto) is none
  expect visit.evidence_for(:reef, :polly) == some(:slip(:second, :tube_sponge))
}

test "nothing comes loose from a bare slot" {
  visit = Visit {
    tide: :second,
    outfit: Outfit { head: :fire_sponge, claws: :vent_stones },
    deed: :stop_brawl,
  }

  expect visit.loose_slot() == some(:claws)

  bare_clawed = Visit { ..visit, outfit: visit.outfit.without(:claws) }
  expect bare_clawed.loose_slot() is none and bare_clawed.evidence_for(:reef, :pablo) is none
}

test "every piece that the crab doesn't start with comes from exactly one blunder" {
  piece = each(Piece.all)
  expect Deed.all.count(deed => deed.kind == :blunder(piece))
    == if piece.is_starter { 0 } else { 1 }
}

test "an original is evidence only where this season's timetable has them" {
  queue = Visit { tide: :first, outfit: Outfit { head: :fire_sponge }, deed: :order_queue }
  expect Ball.all.filter(it => queue.evidence_for(it, :polly) is not none) == [Ball.reef]

  wedding = Visit { tide: :first, outfit: Outfit { back: :violet_frill }, deed: :hold_wedding }
  expect Ball.all.filter(it => wedding.evidence_for(it, :maureen) is not none) == [Ball.scandal]
}
