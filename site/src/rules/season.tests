import ./plays { bare, five_chores, play }

test "a deed can be done only once, and only by someone who is welcome to" {
  var season = play([(bare, :sweep_crumbs)])
  expect season.visit(bare, :sweep_crumbs) fails :already_done
  expect season.visit(bare, :order_queue) fails :not_allowed
  expect season.tide() == some(:second)
}

test "a blunder's piece can be worn until the blunder is taken back" {
  iced = Outfit { head: :sugar_kelp, claws: :sea_mint }
  var season = Season(:reef)
  expect season.visit(iced, :climb_cake) fails :not_owned
  season.visit(bare, :climb_cake)
  expect season.wearable(iced) == iced
  season.turn_back()
  expect season.wearable(iced) == Outfit { claws: :sea_mint }
}

test "the ball comes after exactly five visits, and only once" {
  var season = five_chores()
  expect season.visit(bare, :roll_bandages) fails :wrong_time
  season.enter_ball(bare)
  expect season.enter_ball(bare) fails :wrong_time

  season.turn_back()
  expect season.visits.size == 5
  season.turn_back()
  expect season.enter_ball(bare) fails :wrong_time
}

test "a piece that was never come by can't be worn to the ball" {
  var season = five_chores()
  expect season.enter_ball(Outfit { head: :urchin }) fails :not_owned
  expect season.ball_outfit is none
}
