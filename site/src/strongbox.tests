// The strongbox keeps the pearls, whatever is saved over the game or goes wrong with the box
// itself.
import json
import random
import test_tabs { BrowserTab, open_blank_tab, role }
import ./playing { act_out, dress, expect_pearls, go_to_the_vote, open_game, pearls_and_seasons }
import ./rules/calendar { Ball }
import ./rules/cloakroom { rehearse }
import ./rules/pearls { Pearl, is_open, pearls_earned }
import ./rules/plays { bare, errand_visits, every_pearl, reef_pair }
import ./rules/progress { Save }
import ./saves { game_key, old_staghorn, open_saved, strongbox_key }

with test_tabs

// Wins Invited and Errand in a new game, and goes on to the Scandal Ball.
fn open_with_two_pearls_won() -> BrowserTab {
  tab = open_game()
  act_out(tab, errand_visits(:reef))
  dress(tab, [])
  go_to_the_vote(tab)
  tab.click("Next season")
  tab.click("New season")
  tab
}

test "the game and the strongbox are saved as exactly these texts" {
  tab = open_with_two_pearls_won()
  pearls = `"pearls":[{"ball":"reef","prize":"invited"},{"ball":"reef","prize":"errand"}]}`
  game = `{"has_begun":true,"season":{"ball":"scandal","visits":[]},"place":"bakery",`
    + `"outfit":{},"is_reading":false,"arrivals_seen":0,`
  expect tab.stored(:local, game_key) == game + pearls
  expect tab.stored(:local, strongbox_key) == `{` + pearls
}

// What can become of the save, behind the back of the tab that's being played.
type Overwrite = old_game | old_title | fewer_pearls | garbage | removal

table overwritten(overwrite: Overwrite) -> Text? {
  :old_game     => old_staghorn
  :old_title    => `{"has_begun":false,"season":{"visits":[]}}`
  :fewer_pearls => json.encode(Save { has_begun: true })
  :garbage      => `{`
  :removal      => none
}

// The tab hears of it, or is frozen and misses it, or isn't open.
type Timing = heard | missed | closed

// Wins pearls at a vote in this tab, or hears of one in another tab's save.
fn gain_pearls(tab: BrowserTab, edit won: Set<Pearl>, edit dice: random.Rng) {
  ball = Ball.all[dice.below(Ball.all.size)]
  if is_open(won, ball) {
    season = rehearse(errand_visits(ball), bare)
    last_arrival = Save { has_begun: true, season, arrivals_seen: 4, pearls: won }
    tab.store(:local, game_key, json.encode(last_arrival))
    tab.click("On to the vote")
    won.extend(pearls_earned(season))
  } else {
    pearl = every_pearl[dice.below(every_pearl.size)]
    tab.store(:local, game_key, json.encode(Save { has_begun: true, pearls: Set.of([pearl]) }))
    won.add(pearl)
  }
}

test "the page has just the pearls that it has ever had, whatever is saved over the game" {
  set_time_limit(120s)
  (overwrite, timing) = (each(Overwrite.all), each(Timing.all))
  var dice = random.new(u64(Int(overwrite) * Timing.all.size + Int(timing)))
  var won = Set.of(every_pearl.filter(_ => dice.below(3) == 0))
  var tab = open_saved(Save { pearls: won })
  for _ in 0..2 {
    if timing == :closed {
      tab.close()
      tab = open_blank_tab()
    }

    tab.store(:local, game_key, overwritten(overwrite), is_heard: timing == :heard)
    if timing == :closed { tab.visit("/") }
    expect_pearls(tab, won)
    gain_pearls(tab, edit won, edit dice)
  }

  tab.store(:local, game_key, overwritten(overwrite), is_heard: false)
  tab.reload()
  expect_pearls(tab, won)
}

test "pearls that the strongbox had no room for go in at the next move" {
  tab = open_blank_tab()
  tab.store(:local, game_key, json.encode(Save { has_begun: true, pearls: reef_pair }))
  tab.set_storage_full(true)
  tab.visit("/")
  tab.set_storage_full(false)
  tab.click("Staghorn")
  tab.store(:local, game_key, old_staghorn)
  tab.reload()
  expect_pearls(tab, reef_pair)
}

test "a tab that missed another's pearl keeps it, along with its own" {
  tab = open_saved(Save { pearls: reef_pair })
  theirs = Set.of([Pearl { ball: :reef, prize: :honor }])
  tab.store(:local, strongbox_key, json.encode(Save { pearls: theirs }), is_heard: false)
  tab.click("Staghorn")
  tab.store(:local, game_key, old_staghorn)
  expect_pearls(tab, reef_pair.union(theirs))
}

test "an unknown pearl in the strongbox doesn't take the others with it" {
  tab = open_blank_tab()
  damaged = json.encode(Save { pearls: Set.of(every_pearl[..3]) }).replace("honor", "gold")
  tab.store(:local, strongbox_key, damaged)
  tab.visit("/")
  expect_pearls(tab, reef_pair)
}

test "a garbled strongbox is filled again from the game, with no notice" {
  tab = open_with_two_pearls_won()
  tab.store(:local, strongbox_key, `{`, is_heard: each(false, true))
  tab.reload()
  expect tab.count(role(:alert)) == 0 and tab.is_visible("The Scandal Ball")
  expect pearls_and_seasons(tab) == ("2 of 15 pearls", 2)

  tab.store(:local, game_key, `{"has_begun":true,"season":{"visits":[]}}`, is_heard: false)
  tab.reload()
  expect pearls_and_seasons(tab) == ("2 of 15 pearls", 2)
}
