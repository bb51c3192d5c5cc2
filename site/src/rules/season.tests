import ./drawn { drawn_season }
import ./plays { bare, five_chores, play }

test "a deed can be done only once, and only by someone who is welcome to" {
  var season = play([(bare, :sweep_crumbs)])
  expect season.visit(bare, :sweep_crumbs) fails :already_done
  expect season.visit(bare, :order_queue) fails :not_allowed
  expect season.tide() == some(:second)
}

test "a blunder's piece can be worn until the blunder is taken back" {
  iced = Outfit { head: :sugar_kelp, claws: :sea_mint }
  var season = Season(:reef)
  expect season.visit(iced, :climb_cake) fails :not_owned
  season.visit(bare, :climb_cake)
  expect season.wearable(iced) == iced
  season.turn_back()
  expect season.wearable(iced) == Outfit { claws: :sea_mint }
}

test "the ball comes after exactly five visits, and only once" {
  var season = five_chores()
  expect season.visit(bare, :roll_bandages) fails :wrong_time
  season.enter_ball(bare)
  expect season.enter_ball(bare) fails :wrong_time

  season.turn_back()
  expect season.visits.size == 5
  season.turn_back()
  expect season.enter_ball(bare) fails :wrong_time
}

test "a piece that was never come by can't be worn to the ball" {
  var season = five_chores()
  expect season.enter_ball(Outfit { head: :urchin }) fails :not_owned
  expect season.ball_outfit is none
}

test "a strike moves the later visits up a tide, and frees its deed" {
  hatted = Outfit { head: :fire_sponge }
  var season = play([(bare, :lick_stamps), (bare, :sweep_crumbs), (hatted, :order_queue)])
  expect season.strike(:second) == Visit { tide: :second, outfit: bare, deed: :sweep_crumbs }
  expect season.visits == [
    Visit { tide: :first, outfit: bare, deed: :lick_stamps },
    Visit { tide: :second, outfit: hatted, deed: :order_queue },
  ]

  expect season.strike(:third) fails :wrong_time
  expect season.visit(bare, :sweep_crumbs) succeeds
}

test "a blunder can't be struck out until no later visit wears its piece" {
  iced = Outfit { head: :sugar_kelp }
  whole = play([(bare, :climb_cake), (bare, :lick_stamps), (iced, :wash_glasses)])
  var season = copy whole
  expect season.relying_on(:first).map(it => it.deed) == [:wash_glasses]
  expect season.strike(:first) fails :not_owned
  expect season == whole

  _ = season.strike(:third)
  _ = season.strike(:first)
  expect season == play([(bare, :lick_stamps)]) and not season.owns(:sugar_kelp)
}

test "a piece that was worn only to the ball doesn't stop a strike" {
  var season = five_chores()
  _ = season.strike(:first)
  season.visit(bare, :climb_cake)
  season.enter_ball(Outfit { head: :sugar_kelp })
  _ = season.strike(:fifth)
  expect season.ball_outfit is none and season.tide() == some(:fifth)
}

// This is what a player had to do before there were strikes.
test "a strike is the same as turning back, and paying the later visits again" {
  var refusals = 0
  for seed in 0..200 {
    whole = drawn_season(seed)
    for tide in Tide.all {
      var struck = copy whole, by_hand = copy whole
      while by_hand.visits.size > Int(tide) { by_hand.turn_back() }
      for visit in whole.visits[Int(tide) + 1..] {
        by_hand.visit(visit.outfit, visit.deed) catch _ { break }
      }

      expect whole.relying_on(tide).is_empty() == (by_hand.visits.size == 4)
      if by_hand.visits.size == 4 {
        expect struck.strike(tide) == whole.visits[Int(tide)] and struck == by_hand
      } else {
        expect struck.strike(tide) fails :not_owned
        refusals += 1
      }
    }
  }

  expect refusals > 0
}
