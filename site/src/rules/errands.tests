import ./calendar { Ball }
import ./cloakroom { rehearse }
import ./plays { bare, errand_visits, play }
import ./votes { votes }
import ./wardrobe { Piece }

fn enter(ball: Ball, outfit: Outfit) -> Season { rehearse(errand_visits(ball), outfit) }

test "an errand is judged after the ball's evidence" {
  before = errand_visits(:reef)
  expect fate(before, :admiral) == :disgraced and not is_errand_done(before)
  expect is_errand_done(enter(:reef, bare))

  seen_double = enter(:reef, Outfit { head: :fire_sponge })
  expect fate(seen_double, :admiral) == :untouched and not is_errand_done(seen_double)
}

test "a scandal takes three originals, and two won't do" {
  (outfit, disgraced) = each((bare, 3), (Outfit { back: :staghorn }, 2))
  season = enter(:scandal, outfit)
  expect celebrities.count(it => fate(season, it) == :disgraced) == disgraced
  expect is_errand_done(season) == (disgraced == 3)
}

test "the Taxman has to reach +5, but the crab needn't be invited" {
  (outfit, standing) = each((bare, 5), (Outfit { back: :kelp_cloak }, 2))
  season = enter(:treasury, outfit)
  expect fate(season, :taxman) == :adored and reputation(season, :taxman) == standing
  expect is_errand_done(season) == (standing == 5) and votes(season) < 4
}

test "one piece is enough to spoil the Bare Ball" {
  outfit = each(bare, Outfit { claws: :pom_poms })
  season = enter(:bare, outfit)
  expect fate(season, :duchess) == :talked_about
  expect is_errand_done(season) == (outfit == bare)
}

test "the Admiral has to owe the pom-poms, and not just anything" {
  expect is_errand_done(enter(:costume, Outfit { claws: :sand_dollars }))

  season = enter(:costume, Outfit { head: :fire_sponge, claws: :sand_dollars })
  expect pieces_owed(season, :admiral) == [Piece.staghorn] and not is_errand_done(season)
}

test "another season's errand counts for nothing" {
  moves = errand_visits(:reef).visits.map(it => (it.outfit, it.deed))
  season = rehearse(play(moves, ball: :costume), bare)
  expect fate(season, :admiral) == :disgraced and not is_errand_done(season)
}
