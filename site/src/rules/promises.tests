import ./cloakroom { rehearse }
import ./hearts { hearts }
import ./plays { bare, chores_and_a_promise, perfect_moves, play }
import ./wardrobe { Outfit }

test "a promise can be broken to an onlooker who knew all along that it was the crab" {
  // Otto takes the hat for the Admiral, but Maureen goes by smell.
  season = chores_and_a_promise(Outfit { head: :fire_sponge })
  expect hearts(season, :you, :maureen) == 2
  expect hearts(rehearse(season, Outfit { back: :staghorn }), :you, :maureen) == 2
  expect hearts(rehearse(season, bare), :you, :maureen) == -2
  expect hearts(rehearse(season, bare), :admiral, :otto) == 2
}

test "a promise counts against the crab who owns up to it without the piece" {
  season = rehearse(play(perfect_moves), Outfit { head: :fire_sponge })
  expect hearts(season, :you, :otto) == -2

  // Maureen isn't fooled by the hat alone, so she still holds the Admiral to it.
  expect hearts(season, :you, :maureen) == 0
  expect hearts(season, :admiral, :maureen) == 2
}
