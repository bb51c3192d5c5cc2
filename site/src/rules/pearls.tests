import ./cloakroom { rehearse }
import ./plays { bare, errand_visits, perfect_ball_outfit, perfect_moves, play }
import ./wardrobe { Outfit }

fn prizes(season: Season) -> List<Prize> { pearls_earned(season).map(it => it.prize) }

test "four votes with the errand done earn two pearls, in that season" {
  expect pearls_earned(rehearse(errand_visits(:scandal), bare))
    == [Pearl { ball: :scandal, prize: :invited }, Pearl { ball: :scandal, prize: :errand }]
}

test "an errand earns nothing without an invitation" {
  season = rehearse(errand_visits(:treasury), bare)
  expect is_errand_done(season) and prizes(season).is_empty()
}

test "six votes earn Honor, and five don't" {
  season = play(perfect_moves)
  expect prizes(rehearse(season, perfect_ball_outfit)) == [Prize.invited, :honor]
  expect prizes(rehearse(season, Outfit { head: :fire_sponge, back: :staghorn })) == [Prize.invited]
}

test "votes earn nothing before the ball" {
  season = play(perfect_moves)
  expect votes(season) == 4 and prizes(season).is_empty()
}

test "any two pearls of one season open the next, and one from each of two doesn't" {
  (one, other) = each((Prize.invited, Prize.errand), (Prize.invited, Prize.honor))
  pair = Set.of([Pearl { ball: :reef, prize: one }, Pearl { ball: :reef, prize: other }])
  expect Ball.all.filter(it => is_open(pair, it)) == [Ball.reef, :scandal]

  split = Set.of([Pearl { ball: :reef, prize: one }, Pearl { ball: :scandal, prize: other }])
  expect Ball.all.filter(it => is_open(split, it)) == [Ball.reef] and total_won(split) == 2
}
