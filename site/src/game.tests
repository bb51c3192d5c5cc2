import json
import test_tabs { BrowserTab, css, open_tab }
import ./playing {
  admiral_and_diva, dress, go_to, go_to_the_vote, open_game, pearls_and_seasons, play_perfect_moves,
  see_the_arrivals, visit,
}
import ./rules/ball { hearts, rehearse }
import ./rules/citizens { Neighbor }
import ./rules/drawn { drawn_season }
import ./rules/originals { left_with, reclaimed_from }
import ./rules/pearls { Pearl }
import ./rules/plays { bare, errand_visits, five_chores, perfect_moves, play, reef_pair }
import ./rules/progress { Save }
import ./rules/season { Season }
import ./rules/wardrobe { Outfit }
import ./saves {
  game_key, notice, open_saved, open_season, open_text, pearls_opening, save_unheard, saved_game,
  saved_text,
}
import ./words/names { signed }

with test_tabs

const hatted = Outfit { head: :fire_sponge }

test "a reload keeps the outfit, the place and the story that's being read" {
  tab = open_game()
  go_to(tab, "Studio")
  dress(tab, admiral_and_diva)
  tab.reload()
  expect tab.texts(css(".thought text")) == ["Admiral", "Diva"]

  tab.click("Pose for a heroic portrait")
  tab.reload()
  expect tab.texts(css("h2")) == ["Pose for a heroic portrait"]
}

test "a reload at the ball goes on from the same arrival" {
  tab = open_game()
  play_perfect_moves(tab)
  tab.click("Make your entrance")
  tab.click("Next arrival")
  tab.reload()
  expect tab.texts(css("h2")) == ["Enter the Duchess"]
}

test "two tabs play one game" {
  first = open_game()
  second = open_tab("/")
  visit(first, "Tavern", [], "Wash the glasses")
  second.click("Next tide")
  visit(second, "Studio", [], "Rinse the brushes")
  first.click("Turn back")
  expect second.texts(css(".standing"))[2..4] == ["Maureen +1", "Pablo 0"]
}

test "a saved game that breaks the rules is replaced by a new one" {
  tab = open_game()
  visit(tab, "Bakery", [], "Sweep up the crumbs")
  honest = saved_text(tab)
  tab.store(:local, game_key, honest.replace("sweep_crumbs", "order_queue"))
  tab.reload()
  tab.click("Get dressed")
  expect tab.is_disabled("Turn back")
}

test "a save is refused for a piece in the wrong slot, a piece never owned, or an early ball" {
  tab = open_game()
  visit(tab, "Bakery", ["Fire sponge"], "Sweep up the crumbs")
  honest = saved_text(tab)
  forged = each(
    honest.replace("fire_sponge", "staghorn"),
    honest.replace("fire_sponge", "urchin"),
    honest.replace(`"visits":`, `"ball_outfit":{},"visits":`),
  )
  expect forged != honest
  tab.store(:local, game_key, forged)
  tab.reload()
  expect tab.is_visible(notice(0))
  tab.click("Get dressed")
  expect tab.is_disabled("Turn back")
}

test "the title has no notice when there's no save, or one that can be read" {
  tab = if each(false, true) { open_text(json.encode(Save {})) } else { open_tab("/") }
  expect tab.is_visible("Get dressed") and tab.count(css(".lost-save")) == 0
  tab.reload()
  expect tab.is_visible("Get dressed") and tab.count(css(".lost-save")) == 0
}

test "the title says that a save couldn't be read, until the player gets dressed" {
  honest = json.encode(Save { has_begun: true, season: play([(bare, :sweep_crumbs)]) })
  unreadable: List<Text> = [`{`, "", "null", honest.replace("sweep_crumbs", "order_queue")]
  tab = open_text(each(unreadable))
  expect tab.is_visible(notice(0))
  tab.reload()
  expect tab.is_visible(notice(0))

  tab.click("Get dressed")
  expect tab.count(css(".lost-save")) == 0
  tab.reload()
  expect tab.is_visible("Tide 1 of 5") and tab.count(css(".lost-save")) == 0
}

test "Get dressed under the notice doesn't erase a season that another tab has begun" {
  tab = open_text(`{`)
  save_unheard(tab, Save { has_begun: true, season: five_chores() })
  tab.click("Get dressed")
  expect saved_game(tab).season == five_chores() and tab.is_visible("Make your entrance")
}

test "a save that an earlier build wrote still opens" {
  tab = open_text(
    `{"has_begun":true,"season":{"visits":[`
      + `{"tide":"first","outfit":{"head":"fire_sponge"},"deed":"order_queue"},`
      + `{"tide":"second","outfit":{"head":"fire_sponge"},"deed":"climb_cake"}]},`
      + `"place":"bakery","outfit":{"head":"sugar_kelp"},"is_reading":false,"arrivals_seen":0}`
  )
  expect tab.is_visible("Tide 3 of 5") and tab.is_checked("Sugar kelp")
  expect tab.texts(css(".standing"))[..2] == ["Polly +2", "Otto −2"]
}

// The build before there were five seasons wrote these, on the third tide and at a vote.
const old_first_visits = `{"has_begun":true,"season":{"visits":[`
  + `{"tide":"first","outfit":{},"deed":"climb_cake"},`
  + `{"tide":"second","outfit":{"back":"kelp_cloak"},"deed":"wash_glasses"}`

const old_third_tide = old_first_visits
  + `]},"place":"tavern","outfit":{"back":"kelp_cloak"},"is_reading":false,"arrivals_seen":0}`

const old_vote = old_first_visits
  + `,{"tide":"third","outfit":{"head":"fire_sponge","claws":"vent_stones"},"deed":"stop_brawl"},`
  + `{"tide":"fourth","outfit":{"head":"sugar_kelp","back":"violet_frill"},"deed":"declare_genius"},`
  + `{"tide":"fifth","outfit":{"head":"tube_sponge"},"deed":"enter_tuba"}],"ball_outfit":{}},`
  + `"place":"bandstand","outfit":{},"is_reading":false,"arrivals_seen":5}`

test "a save from the third tide, before there were seasons, opens there with no pearls" {
  tab = open_text(old_third_tide)
  expect tab.is_visible("Tide 3 of 5") and tab.is_visible("The Reef Ball")
  tab.click("Seasons")
  expect tab.is_visible("0 of 15 pearls")
}

test "a save from before there were seasons is the Reef Ball, with no pearls before the vote" {
  tab = open_text(each(old_third_tide, old_vote.replace(`seen":5`, `seen":4`)))
  tab.click("Turn back")
  expect saved_game(tab).season.ball == :reef and saved_game(tab).pearls.is_empty()
}

test "a save from before there were seasons has its pearls if it's at the vote, and keeps them" {
  tab = open_text(old_vote)
  expect tab.texts(css("h2")) == ["You are invited"]
  expect tab.texts(css(".winnings li")) == ["Invited", "Errand"]
  expect tab.is_visible("You have 2 of 15 pearls.")
  tab.click("Turn back")
  expect saved_game(tab).pearls == reef_pair
}

test "the pearls of an old tab's vote are kept once this tab has shown them" {
  tab = open_game()
  tab.store(:local, game_key, old_vote)
  expect tab.is_visible("You have 2 of 15 pearls.")
  tab.store(:local, game_key, old_third_tide)
  expect pearls_and_seasons(tab) == ("2 of 15 pearls", 2)
}

test "a save that's playing a season that isn't open can't be read" {
  won = each(Set<Pearl>(), reef_pair)
  expect open_saved(Save { season: Season(:treasury), pearls: won }).is_visible(notice(won.size))
}

test "two tabs that do one deed at once do it only once" {
  tab = open_game()
  swept = play([(bare, :sweep_crumbs)])
  save_unheard(tab, Save { has_begun: true, season: swept })
  tab.click("Sweep up the crumbs")
  expect saved_game(tab).season == swept
  expect tab.is_visible("Tide 2 of 5") and tab.is_disabled("Sweep up the crumbs")
}

test "a tab can't enter the ball just as another turns back" {
  tab = open_game()
  play_perfect_moves(tab)
  four_visits = play(perfect_moves[..4])
  save_unheard(tab, Save { has_begun: true, season: four_visits })
  tab.click("Make your entrance")
  expect saved_game(tab).season == four_visits and tab.is_visible("Tide 5 of 5")
}

test "a tab that tries to enter the ball just as another makes its last visit catches up first" {
  tab = open_game()
  play_perfect_moves(tab)
  save_unheard(tab, Save { has_begun: true, season: five_chores(), is_reading: true })
  tab.click("Make your entrance")
  expect saved_game(tab).season == five_chores() and tab.texts(css("h2")) == ["Turn the pages"]

  tab.click("Dress for the ball")
  tab.click("Make your entrance")
  expect tab.texts(css("h2")) == ["Enter the Admiral"]
}

test "Play again in a tab that was left at the vote doesn't erase a newer season" {
  tab = open_game()
  play_perfect_moves(tab)
  go_to_the_vote(tab)
  newer = play(perfect_moves[..3])
  save_unheard(tab, Save { has_begun: true, season: newer })
  tab.click("Play again")
  tab.click("New season")
  expect saved_game(tab).season == newer and tab.is_visible("Tide 4 of 5")
}

// Every control that changes the game, with a game that shows it.
fn every_control() -> List<(Save, Text)> {
  dressing = Save { has_begun: true, season: play(perfect_moves[..1]), outfit: hatted }
  cloakroom = Save { ..dressing, season: play(perfect_moves) }
  arrival = Save { ..cloakroom, season: rehearse(cloakroom.season, hatted) }
  vote = Save { ..arrival, arrivals_seen: 5 }
  [
    (Save {}, "Get dressed"),
    (dressing, "Staghorn"),
    (dressing, "Bare head"),
    (dressing, css(".place-name", text: "Clinic")),
    (dressing, "Climb the wedding cake"),
    (dressing, "Turn back"),
    (Save { ..dressing, is_reading: true }, "Next tide"),
    (cloakroom, "Make your entrance"),
    (arrival, "Next arrival"),
    (vote, "Try another outfit"),
    (vote, "Play again"),
    (Save { ..vote, pearls: reef_pair }, "Next season"),
  ]
}

// What another tab may have made of the game that this one shows.
fn moved_on(shown: Save) -> List<Save> {
  [
    Save { ..shown, has_begun: true, outfit: Outfit { head: :tube_sponge } },
    Save { has_begun: true, season: play(perfect_moves[..3]), is_reading: true },
  ]
}

test "a press in a tab that's out of date changes nothing, and brings the tab up to date" {
  set_time_limit(120s)
  (shown, control) = each(every_control())
  newer = each(moved_on(shown))
  tab = open_text(json.encode(shown))
  save_unheard(tab, newer)
  tab.click(control)
  if control == "Play again" or control == "Next season" { tab.click("New season") }
  expect tab.stored(:local, game_key) == json.encode(newer)

  caught_up = tab.screen()
  tab.reload()
  expect caught_up == tab.screen()
}

test "a tab that's out of date strikes out nothing, though another visit is now on that tide" {
  tab = open_season(play(perfect_moves[..3]))
  tab.click("Gossip")
  newer = play(perfect_moves[1..3])
  save_unheard(tab, Save { has_begun: true, season: newer })
  tab.click("Strike out tide 1: Order the queue into line")
  expect saved_game(tab).season == newer and tab.is_visible("Tide 3 of 5")
}

test "two tabs that both have Gossip open each strike out the visit that was chosen" {
  first = open_season(play(perfect_moves[..3]))
  second = open_tab("/")
  for tab in [first, second] { tab.click("Gossip") }
  first.click("Strike out tide 1: Order the queue into line")
  second.click("Strike out tide 1: Lend her the cathedral bells")
  expect saved_game(first).season == play(perfect_moves[2..3]) and first.is_visible("Tide 2 of 5")
}

test "a tab that's out of date can't start over, even once it has asked" {
  tab = open_game()
  visit(tab, "Tavern", [], "Wash the glasses")
  tab.click("Start over")
  save_unheard(tab, Save { has_begun: true, season: five_chores() })
  tab.click("New season")
  expect saved_game(tab).season == five_chores() and tab.is_visible("Make your entrance")
}

test "a yes to Play again doesn't erase a season that was begun while it asked" {
  first = open_game()
  play_perfect_moves(first)
  go_to_the_vote(first)
  first.click("Play again")

  second = open_tab("/")
  second.click("Play again")
  second.click("New season")
  visit(second, "Bakery", [], "Sweep up the crumbs")
  first.click("New season")
  expect saved_game(first).season == play([(bare, :sweep_crumbs)])
}

test "a yes erases the season that it was asked about, and no other" {
  finished = rehearse(play(perfect_moves), hatted)
  asked_about = Save { has_begun: true, season: finished, arrivals_seen: 5 }
  meanwhile = Save {
    ..asked_about,
    season: each(finished, play(perfect_moves), rehearse(five_chores(), bare)),
  }

  tab = open_text(json.encode(asked_about))
  tab.click(each("Start over", "Play again"))
  tab.store(:local, game_key, json.encode(meanwhile), is_heard: each(false, true))
  tab.click("New season")
  expect saved_game(tab).season
    == if meanwhile == asked_about { Season(:reef) } else { meanwhile.season }
}

test "choosing a season unasked doesn't erase a visit or a pearl from another tab" {
  shown = Save { has_begun: true, pearls: reef_pair }
  newer = each(
    Save { ..shown, season: five_chores() },
    Save { ..shown, pearls: pearls_opening(:treasury) },
  )
  tab = open_text(json.encode(shown))
  tab.click("Seasons")
  save_unheard(tab, newer)
  tab.click("Start the Scandal Ball")
  expect tab.stored(:local, game_key) == json.encode(newer)
}

test "a yes keeps the pearls that another tab won while it asked" {
  first = open_season(errand_visits(:reef))
  first.click("Make your entrance")
  first.click("Start over")

  second = open_tab("/")
  see_the_arrivals(second)
  first.click("New season")
  expect saved_game(first).season == Season(:reef) and saved_game(first).pearls == reef_pair
}

test "the game can still be played when nothing can be saved" {
  tab = open_game()
  tab.set_storage_full(true)
  visit(tab, "Bakery", admiral_and_diva, "Order the queue into line")
  tab.click("Next tide")
  expect tab.has_text(css(".goal"), "Votes so far: 1.")
}

// The rules are compiled separately for the page, so this checks that build against the tests' own.
test "the ball on the page agrees with the rules, whatever the season" {
  set_time_limit(120s)
  played = drawn_season(each(0..12))
  tab = open_season(played)
  for celebrity in celebrities {
    expect tab.count(css(".remark:not(.realization)")) == left_with(played, celebrity).size
    expect tab.count(css(".realization")) == reclaimed_from(played, celebrity).size
    tab.click(css(".onward button"))
  }

  expect tab.texts(css(".score")) == Neighbor.all.map(it => "{signed(hearts(played, :you, it))} ♥")
}
