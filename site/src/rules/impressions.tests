import ./citizens { Identity }
import ./deeds { Deed }
import ./plays { play }
import ./wardrobe { Outfit }

const admiral = Outfit { head: :fire_sponge, claws: :vent_stones }

fn latest_news(season: Season, witness: Neighbor) -> List<Deed> {
  latest = season.visits.last() else panic("no visit has been made")
  news(season, latest, witness).map(it => it.deed)
}

test "a deed that's found out on the spot is the crab's, but only to whoever saw the evidence" {
  visit = Visit {
    tide: :first,
    outfit: Outfit { ..admiral, back: :violet_frill },
    deed: :order_queue,
  }

  expect impression(:reef, visit, :polly).credited_to() == :you
  expect impression(:reef, visit, :otto).credited_to() == :diva
  expect impression(:reef, Visit { ..visit, tide: :second }, :polly).credited_to() == :admiral
}

test "a second finding out brings up only the deeds done since the first" {
  // Polly meets the real Admiral on the first tide, and sees the Bishop's hat slip on the third.
  bishop = Outfit { head: :tube_sponge }
  season = play([(admiral, :order_queue), (bishop, :climb_cake), (bishop, :bless_dough)])
  expect latest_news(season, :polly) == [Deed.climb_cake, :bless_dough]
}

test "a visit with no evidence brings up no earlier deed" {
  season = play([(admiral, :order_queue), (admiral, :climb_cake), (admiral, :sweep_crumbs)])
  expect latest_news(season, :polly) == [Deed.sweep_crumbs]
}
