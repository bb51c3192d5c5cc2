import ./calendar { Tide }
import ./deeds { Deed }
import ./plays { bare, play }

const frilled = Outfit { back: :violet_frill }

fn warnings_after(moves: [(Outfit, Deed)], outfit: Outfit, deed: Deed) -> List<Warning> {
  warnings(play(moves), Visit { tide: Tide.all[moves.size], outfit, deed })
}

test "a clash follows the warning about a missing piece, and outlasts it" {
  expect warnings_after([(frilled, :hold_wedding)], frilled, :model_icing)
    == [Warning.not_owned_yet, :clashes_with(:tube_sponge)]
  expect warnings_after([(frilled, :hold_wedding), (bare, :climb_cake)], frilled, :model_icing)
    == [Warning.clashes_with(:tube_sponge)]
}

test "an earlier promise clashes even if its own piece was never come by" {
  expect warnings_after([(frilled, :model_icing)], frilled, :hold_wedding)
    == [Warning.clashes_with(:sugar_kelp)]
}

test "a promise that's closed or already made has no warning" {
  expect warnings_after([(frilled, :hold_wedding)], bare, :model_icing).is_empty()
  expect warnings_after([(frilled, :model_icing)], frilled, :model_icing).is_empty()
}
