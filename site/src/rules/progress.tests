import ./cloakroom { rehearse }
import ./pearls { total_won }
import ./plays { bare, errand_visits, reef_pair }

fn load(save: Save) -> Progress { Progress.from_stand_in(save) else panic("it's unreadable") }

fn go_to_the_vote(edit progress: Progress, outfit: Outfit) {
  progress.outfit = outfit
  progress.enter_ball()
  for _ in celebrities { progress.next_arrival() }
}

test "pearls are won at the vote, and not during the arrivals" {
  var progress = load(Save { season: errand_visits(:reef) })
  progress.enter_ball()
  for _ in celebrities {
    expect progress.pearls.is_empty()
    progress.next_arrival()
  }

  expect progress.pearls == reef_pair
}

test "pearls outlast turning back, a worse vote and starting over" {
  var progress = load(Save { season: errand_visits(:reef) })
  go_to_the_vote(edit progress, bare)
  progress.turn_back()
  go_to_the_vote(edit progress, Outfit { head: :fire_sponge })
  progress.start(:reef)
  expect progress.pearls == reef_pair and progress.season == Season(:reef)
}

test "going in again after a vote wins nothing until the arrivals are over" {
  var progress = load(Save { season: errand_visits(:reef) })
  go_to_the_vote(edit progress, Outfit { head: :fire_sponge })
  progress.turn_back()
  progress.outfit = bare
  progress.enter_ball()
  expect load(progress.stand_in()).pearls.is_empty()
}

test "a strike at the ball wins no pearl and loses none, and goes back to dressing" {
  arrivals = each(0..=5)
  var progress = load(Save { season: errand_visits(:reef), is_reading: true })
  progress.enter_ball()
  for _ in 0..arrivals { progress.next_arrival() }

  progress.strike(:second)
  expect progress.pearls == if arrivals == 5 { reef_pair } else { Set<Pearl>() }
  expect progress.season.tide() == some(:fifth) and not progress.is_reading
  expect progress.place == :tavern and progress.outfit == Outfit { back: :kelp_cloak }
  expect load(progress.stand_in()) == progress
}

test "only an open season can be started or loaded" {
  ball = each(Ball.all)
  var progress = load(Save { pearls: reef_pair })
  progress.start(ball)
  expect progress.season.ball == if ball == :scandal { Ball.scandal } else { :reef }

  loaded = Progress.from_stand_in(Save { season: Season(ball), pearls: reef_pair })
  expect (loaded is not none) == (ball is :reef | :scandal)
}

test "a save at the vote has its pearls, unless its season isn't open" {
  at_the_vote = Save { season: rehearse(errand_visits(:scandal), bare), arrivals_seen: 5 }
  expect Progress.from_stand_in(at_the_vote) is none
  expect total_won(load(Save { ..at_the_vote, pearls: reef_pair }).pearls) == 4
}
