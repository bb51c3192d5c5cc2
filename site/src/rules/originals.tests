import ./citizens { celebrities }
import ./cloakroom { rehearse }
import ./plays { bare, chores_and_a_promise, perfect_ball_outfit, perfect_moves, play }
import ./wardrobe { Outfit }

test "an original who isn't seen double keeps the crab's promise, and the thanks for it" {
  season = rehearse(play(perfect_moves), bare)
  expect pieces_owed(season, :admiral) == [Piece.staghorn]
  expect reclaimed_from(season, :admiral).is_empty()
  expect celebrities.map(it => fate(season, it))
    == [Fate.adored, :untouched, :disgraced, :disgraced, :disgraced]
}

test "an original whom only one of the two witnesses holds to a promise still wears the piece" {
  season = chores_and_a_promise(perfect_ball_outfit)

  // Otto sees two Admirals in the first of these outfits, and Maureen does in the second.
  (outfit, holder) =
    each((Outfit { head: :fire_sponge }, "Maureen"), (Outfit { claws: :vent_stones }, "Otto"))
  at_the_ball = rehearse(season, outfit)
  expect left_with(at_the_ball, :admiral).map(it => it.witness.label) == [holder]
  expect pieces_owed(at_the_ball, :admiral) == [Piece.staghorn]
}

test "only what moves at the ball is reclaimed there" {
  // Polly had already found out about the queue, on the first tide.
  season = rehearse(play(perfect_moves), perfect_ball_outfit)
  expect reclaimed_from(season, :admiral).map(it => it.witness.label) == ["Otto", "Maureen"]
  expect pieces_owed(season, :admiral).is_empty() and fate(season, :admiral) == :untouched
}

test "thanks and blame don't cancel out" {
  season =
    play([(Outfit { head: :fire_sponge }, :pose), (Outfit { head: :fire_sponge }, :cross_painting)])
  expect fate(season, :admiral) == :talked_about
}
