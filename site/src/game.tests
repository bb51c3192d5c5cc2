// All tabs play one game. A tab that has missed a change only catches up, and a yes erases only the
// season that it was asked about.
import json
import test_tabs { css, open_tab }
import ./playing { go_to_the_vote, open_game, play_perfect_moves, see_the_arrivals, visit }
import ./rules/cloakroom { rehearse }
import ./rules/plays { bare, errand_visits, five_chores, perfect_moves, play, reef_pair }
import ./rules/progress { Save }
import ./rules/season { Season }
import ./rules/wardrobe { Outfit }
import ./saves { game_key, open_season, open_text, pearls_opening, save_unheard, saved_game }

with test_tabs

const hatted = Outfit { head: :fire_sponge }

test "two tabs play one game" {
  first = open_game()
  second = open_tab("/")
  visit(first, "Tavern", [], "Wash the glasses")
  second.click("Next tide")
  visit(second, "Studio", [], "Rinse the brushes")
  first.click("Turn back")
  expect second.texts(css(".standing"))[2..4] == ["Maureen +1", "Pablo 0"]
}

test "two tabs that do one deed at once do it only once" {
  tab = open_game()
  swept = play([(bare, :sweep_crumbs)])
  save_unheard(tab, Save { has_begun: true, season: swept })
  tab.click("Sweep up the crumbs")
  expect saved_game(tab).season == swept
  expect tab.is_visible("Tide 2 of 5") and tab.is_disabled("Sweep up the crumbs")
}

test "a tab can't enter the ball just as another turns back" {
  tab = open_game()
  play_perfect_moves(tab)
  four_visits = play(perfect_moves[..4])
  save_unheard(tab, Save { has_begun: true, season: four_visits })
  tab.click("Make your entrance")
  expect saved_game(tab).season == four_visits and tab.is_visible("Tide 5 of 5")
}

test "a tab that tries to enter the ball just as another makes its last visit catches up first" {
  tab = open_game()
  play_perfect_moves(tab)
  save_unheard(tab, Save { has_begun: true, season: five_chores(), is_reading: true })
  tab.click("Make your entrance")
  expect saved_game(tab).season == five_chores() and tab.texts(css("h2")) == ["Turn the pages"]

  tab.click("Dress for the ball")
  tab.click("Make your entrance")
  expect tab.texts(css("h2")) == ["Enter the Admiral"]
}

test "Play again in a tab that was left at the vote doesn't erase a newer season" {
  tab = open_game()
  play_perfect_moves(tab)
  go_to_the_vote(tab)
  newer = play(perfect_moves[..3])
  save_unheard(tab, Save { has_begun: true, season: newer })
  tab.click("Play again")
  tab.click("New season")
  expect saved_game(tab).season == newer and tab.is_visible("Tide 4 of 5")
}

// Every control that changes the game, with a game that shows it.
fn every_control() -> List<(Save, Text)> {
  dressing = Save { has_begun: true, season: play(perfect_moves[..1]), outfit: hatted }
  cloakroom = Save { ..dressing, season: play(perfect_moves) }
  arrival = Save { ..cloakroom, season: rehearse(cloakroom.season, hatted) }
  vote = Save { ..arrival, arrivals_seen: 5 }
  [
    (Save {}, "Get dressed"),
    (dressing, "Staghorn"),
    (dressing, "Bare head"),
    (dressing, css(".place-name", text: "Clinic")),
    (dressing, "Climb the wedding cake"),
    (dressing, "Turn back"),
    (Save { ..dressing, is_reading: true }, "Next tide"),
    (cloakroom, "Make your entrance"),
    (arrival, "Next arrival"),
    (vote, "Try another outfit"),
    (vote, "Play again"),
    (Save { ..vote, pearls: reef_pair }, "Next season"),
  ]
}

// What another tab may have made of the game that this one shows.
fn moved_on(shown: Save) -> List<Save> {
  [
    Save { ..shown, has_begun: true, outfit: Outfit { head: :tube_sponge } },
    Save { has_begun: true, season: play(perfect_moves[..3]), is_reading: true },
  ]
}

test "a press in a tab that's out of date changes nothing, and brings the tab up to date" {
  set_time_limit(120s)
  (shown, control) = each(every_control())
  newer = each(moved_on(shown))
  tab = open_text(json.encode(shown))
  save_unheard(tab, newer)
  tab.click(control)
  if control == "Play again" or control == "Next season" { tab.click("New season") }
  expect tab.stored(:local, game_key) == json.encode(newer)

  caught_up = tab.screen()
  tab.reload()
  expect caught_up == tab.screen()
}

test "a tab that's out of date strikes out nothing, though another visit is now on that tide" {
  tab = open_season(play(perfect_moves[..3]))
  tab.click("Gossip")
  newer = play(perfect_moves[1..3])
  save_unheard(tab, Save { has_begun: true, season: newer })
  tab.click("Strike out tide 1: Order the queue into line")
  expect saved_game(tab).season == newer and tab.is_visible("Tide 3 of 5")
}

test "two tabs that both have Gossip open each strike out the visit that was chosen" {
  first = open_season(play(perfect_moves[..3]))
  second = open_tab("/")
  for tab in [first, second] { tab.click("Gossip") }
  first.click("Strike out tide 1: Order the queue into line")
  second.click("Strike out tide 1: Lend her the cathedral bells")
  expect saved_game(first).season == play(perfect_moves[2..3]) and first.is_visible("Tide 2 of 5")
}

test "a tab that's out of date can't start over, even once it has asked" {
  tab = open_game()
  visit(tab, "Tavern", [], "Wash the glasses")
  tab.click("Start over")
  save_unheard(tab, Save { has_begun: true, season: five_chores() })
  tab.click("New season")
  expect saved_game(tab).season == five_chores() and tab.is_visible("Make your entrance")
}

test "a yes to Play again doesn't erase a season that was begun while it asked" {
  first = open_game()
  play_perfect_moves(first)
  go_to_the_vote(first)
  first.click("Play again")

  second = open_tab("/")
  second.click("Play again")
  second.click("New season")
  visit(second, "Bakery", [], "Sweep up the crumbs")
  first.click("New season")
  expect saved_game(first).season == play([(bare, :sweep_crumbs)])
}

test "a yes erases the season that it was asked about, and no other" {
  finished = rehearse(play(perfect_moves), hatted)
  asked_about = Save { has_begun: true, season: finished, arrivals_seen: 5 }
  meanwhile = Save {
    ..asked_about,
    season: each(finished, play(perfect_moves), rehearse(five_chores(), bare)),
  }

  tab = open_text(json.encode(asked_about))
  tab.click(each("Start over", "Play again"))
  tab.store(:local, game_key, json.encode(meanwhile), is_heard: each(false, true))
  tab.click("New season")
  expect saved_game(tab).season
    == if meanwhile == asked_about { Season(:reef) } else { meanwhile.season }
}

test "choosing a season unasked doesn't erase a visit or a pearl from another tab" {
  shown = Save { has_begun: true, pearls: reef_pair }
  newer = each(
    Save { ..shown, season: five_chores() },
    Save { ..shown, pearls: pearls_opening(:treasury) },
  )
  tab = open_text(json.encode(shown))
  tab.click("Seasons")
  save_unheard(tab, newer)
  tab.click("Start the Scandal Ball")
  expect tab.stored(:local, game_key) == json.encode(newer)
}

test "a yes keeps the pearls that another tab won while it asked" {
  first = open_season(errand_visits(:reef))
  first.click("Make your entrance")
  first.click("Start over")

  second = open_tab("/")
  see_the_arrivals(second)
  first.click("New season")
  expect saved_game(first).season == Season(:reef) and saved_game(first).pearls == reef_pair
}
