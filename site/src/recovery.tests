// Pearls have to outlast whatever becomes of the saved season.
import json
import random
import test_tabs { BrowserTab, css, open_blank_tab, open_tab, role }
import ./playing { act_out, dress, go_to_the_vote, open_game, pearls_and_seasons }
import ./rules/ball { rehearse }
import ./rules/calendar { Ball }
import ./rules/pearls { Pearl, is_open, pearls_earned }
import ./rules/plays { bare, errand_visits, every_pearl, play, reef_pair }
import ./rules/progress { Save }
import ./rules/wardrobe { Outfit }
import ./saves { game_key, notice, open_saved, open_season, open_text, strongbox_key }

with test_tabs

// What a tab of the one-season game saves when the staghorn is put on.
const old_staghorn = `{"has_begun":true,"season":{"visits":[]},"place":"bakery",`
  + `"outfit":{"back":"staghorn"},"is_reading":false,"arrivals_seen":0}`

test "pearls outlast a save by a tab of the one-season game, whether or not this one is open" {
  var tab = open_season(errand_visits(:reef))
  go_to_the_vote(tab)
  tab.click("Next season")
  tab.click("New season")
  if each(false, true) {
    tab.close()
    open_blank_tab().store(:local, game_key, old_staghorn)
    tab = open_tab("/")
  } else {
    tab.store(:local, game_key, old_staghorn)
  }

  expect pearls_and_seasons(tab) == ("2 of 15 pearls", 2)
  tab.reload()
  expect pearls_and_seasons(tab) == ("2 of 15 pearls", 2)

  tab.click("Seasons")
  tab.click("Start the Scandal Ball")
  tab.reload()
  expect tab.is_visible("The Scandal Ball") and pearls_and_seasons(tab) == ("2 of 15 pearls", 2)
}

fn expect_pearls(tab: BrowserTab, won: Set<Pearl>) {
  if tab.is_visible("Get dressed") { tab.click("Get dressed") }
  tab.click("Seasons")
  expect tab.texts(css(".pearl-total")) == ["{won.size} of 15 pearls"]
  expect tab.texts(css(".season .pearls li")).map(it => not it.ends_with("not won"))
    == every_pearl.map(it => won.has(it))
  expect tab.texts(css(".season button"))
    == Ball.all.filter(it => is_open(won, it)).map(it => "Start the {it.label}")
  tab.click("Back to the reef")
}

// What can become of the save, behind the back of the tab that's being played.
type Overwrite = old_game | old_title | fewer_pearls | garbage | removal

table overwritten(overwrite: Overwrite) -> Text? {
  :old_game     => old_staghorn
  :old_title    => `{"has_begun":false,"season":{"visits":[]}}`
  :fewer_pearls => json.encode(Save { has_begun: true })
  :garbage      => `{`
  :removal      => none
}

// The tab hears of it, or is frozen and misses it, or isn't open.
type Timing = heard | missed | closed

// Wins pearls at a vote in this tab, or hears of one in another tab's save.
fn gain_pearls(tab: BrowserTab, edit won: Set<Pearl>, edit dice: random.Rng) {
  ball = Ball.all[dice.below(Ball.all.size)]
  if is_open(won, ball) {
    season = rehearse(errand_visits(ball), bare)
    last_arrival = Save { has_begun: true, season, arrivals_seen: 4, pearls: won }
    tab.store(:local, game_key, json.encode(last_arrival))
    tab.click("On to the vote")
    won.extend(pearls_earned(season))
  } else {
    pearl = every_pearl[dice.below(every_pearl.size)]
    tab.store(:local, game_key, json.encode(Save { has_begun: true, pearls: Set.of([pearl]) }))
    won.add(pearl)
  }
}

test "the page has just the pearls that it has ever had, whatever is saved over the game" {
  set_time_limit(120s)
  (overwrite, timing) = (each(Overwrite.all), each(Timing.all))
  var dice = random.new(u64(Int(overwrite) * Timing.all.size + Int(timing)))
  var won = Set.of(every_pearl.filter(_ => dice.below(3) == 0))
  var tab = open_saved(Save { pearls: won })
  for _ in 0..2 {
    if timing == :closed {
      tab.close()
      tab = open_blank_tab()
    }

    tab.store(:local, game_key, overwritten(overwrite), is_heard: timing == :heard)
    if timing == :closed { tab.visit("/") }
    expect_pearls(tab, won)
    gain_pearls(tab, edit won, edit dice)
  }

  tab.store(:local, game_key, overwritten(overwrite), is_heard: false)
  tab.reload()
  expect_pearls(tab, won)
}

// The old game's storage.slot sets aside a text that it can't read, or that it drops a field from.
test "pearls outlast an old tab that saved over them before this build was ever opened" {
  tab = open_blank_tab()
  tab.store(:local, "{game_key}.{each("replaced", "unread")}", json.encode(Save {
    pearls: reef_pair,
  }))

  tab.store(:local, game_key, old_staghorn)
  tab.visit("/")
  expect_pearls(tab, reef_pair)
}

test "pearls that the strongbox had no room for go in at the next move" {
  tab = open_blank_tab()
  tab.store(:local, game_key, json.encode(Save { has_begun: true, pearls: reef_pair }))
  tab.set_storage_full(true)
  tab.visit("/")
  tab.set_storage_full(false)
  tab.click("Staghorn")
  tab.store(:local, game_key, old_staghorn)
  tab.reload()
  expect_pearls(tab, reef_pair)
}

test "a tab that missed another's pearl keeps it, along with its own" {
  tab = open_saved(Save { pearls: reef_pair })
  theirs = Set.of([Pearl { ball: :reef, prize: :honor }])
  tab.store(:local, strongbox_key, json.encode(Save { pearls: theirs }), is_heard: false)
  tab.click("Staghorn")
  tab.store(:local, game_key, old_staghorn)
  expect_pearls(tab, reef_pair.union(theirs))
}

// The title has to say the same after a reload, since the damaged save is still there.
fn go_past_notice(tab: BrowserTab, pearls: Int) {
  expect tab.texts(role(:alert)) == [notice(pearls)]
  tab.reload()
  expect tab.texts(role(:alert)) == [notice(pearls)]
  tab.click("Get dressed")
}

fn scandal_save() -> Text {
  season = play([(Outfit { head: :fire_sponge }, :order_queue)], ball: :scandal)
  json.encode(Save { has_begun: true, season, pearls: Set.of(every_pearl) })
}

test "a save with a visit that isn't allowed, or an unknown place, keeps its pearls" {
  (was, now) = each(("fire_sponge", "tube_sponge"), ("bakery", "moon"))
  tab = open_text(scandal_save().replace(was, now))
  go_past_notice(tab, 15)
  expect tab.is_visible("Tide 1 of 5") and tab.is_visible("The Reef Ball")
  expect ["Bare head", "Bare back", "Bare claws"].all(it => tab.is_checked(it))
  expect pearls_and_seasons(tab) == ("15 of 15 pearls", 5)
  tab.reload()
  expect tab.count(css(".lost-save")) == 0 and pearls_and_seasons(tab) == ("15 of 15 pearls", 5)
}

test "a pearl that's listed twice is kept once, and an unknown one is ignored" {
  invited = `{"ball":"reef","prize":"invited"}`
  text = `{"has_begun":true,"season":{"ball":"scandal","visits":[]},"pearls":[`
    + "{invited},{invited},"
    + `{"ball":"reef","prize":"gold"}]}`
  tab = open_text(text)
  go_past_notice(tab, 1)
  expect pearls_and_seasons(tab) == ("1 of 15 pearls", 1)
}

test "a refused season wins no pearl at its vote, and text that's cut short gives none" {
  vote = Save { has_begun: true, season: rehearse(errand_visits(:reef), bare), arrivals_seen: 5 }
  whole = scandal_save()
  text = each(json.encode(vote).replace("bakery", "moon"), "{whole[..whole.size - 1]}")
  tab = open_text(text)
  go_past_notice(tab, 0)
  expect pearls_and_seasons(tab) == ("0 of 15 pearls", 1)
}

// A part of a save, and a value that's wrong there.
const damages: List<(Text, Text)> = [
  ("has_begun", `"yes"`),
  ("season", "7"),
  ("season.ball", `"moon"`),
  ("season.visits", "[]"),
  ("season.visits.0.deed", `"order_queue"`),
  ("season.visits.2.outfit.head", `"staghorn"`),
  ("season.ball_outfit.head", `"urchin"`),
  ("place", "null"),
  ("outfit", "[]"),
  ("is_reading", "2"),
  ("arrivals_seen", "-1"),
  ("pearls.0", `{"ball":"moon","prize":"honor"}`),
]

test "whichever part of a save is damaged, the page has just the pearls that it lists" {
  set_time_limit(120s)
  at = each(0..damages.size)
  (path, wrong) = damages[at]
  var dice = random.new(u64(at))
  drawn = every_pearl.filter(_ => dice.below(2) == 0)
  season = rehearse(errand_visits(:reef), bare)
  vote = Save { has_begun: true, season, arrivals_seen: 5, pearls: Set.of(drawn) }
  var tree = json.parse(json.encode(vote)).tree()
  expect tree.put_at(path.split('.').list(), json.parse(wrong).tree())

  listed = Set.of(if path == "pearls.0" { drawn[1..] } else { drawn[..] })
  tab = open_text(tree.json())
  go_past_notice(tab, listed.size)
  expect tab.is_visible("Tide 1 of 5") and tab.is_visible("The Reef Ball")
  expect_pearls(tab, listed)
}

test "the notice counts the pearls from before the damage, and follows further damage" {
  tab = open_saved(Save { pearls: reef_pair })
  tab.store(:local, game_key, `{`)
  tab.reload()
  expect tab.texts(role(:alert)) == [notice(2)]
  tab.store(:local, game_key, scandal_save().replace("bakery", "moon"))
  expect tab.texts(role(:alert)) == [notice(15)]
}

test "a tab that missed the damage keeps its pearls as it saves over it" {
  tab = open_tab("/")
  tab.store(:local, game_key, scandal_save().replace("bakery", "moon"), is_heard: false)
  tab.click("Get dressed")
  expect_pearls(tab, Set.of(every_pearl))
}

test "a season that its own save doesn't open is refused, whatever pearls are kept elsewhere" {
  tab = open_saved(Save { pearls: reef_pair })
  season = rehearse(errand_visits(:scandal), bare)
  tab.store(:local, game_key, json.encode(Save { has_begun: true, season, arrivals_seen: 5 }))
  tab.reload()
  expect tab.texts(role(:alert)) == [notice(2)]
}

test "an unknown pearl in the strongbox doesn't take the others with it" {
  tab = open_blank_tab()
  damaged = json.encode(Save { pearls: Set.of(every_pearl[..3]) }).replace("honor", "gold")
  tab.store(:local, strongbox_key, damaged)
  tab.visit("/")
  expect_pearls(tab, reef_pair)
}

// Wins Invited and Errand in a new game, and goes on to the Scandal Ball.
fn open_with_two_pearls_won() -> BrowserTab {
  tab = open_game()
  act_out(tab, errand_visits(:reef))
  dress(tab, [])
  go_to_the_vote(tab)
  tab.click("Next season")
  tab.click("New season")
  tab
}

test "the game and the strongbox are saved as exactly these texts" {
  tab = open_with_two_pearls_won()
  pearls = `"pearls":[{"ball":"reef","prize":"invited"},{"ball":"reef","prize":"errand"}]}`
  game = `{"has_begun":true,"season":{"ball":"scandal","visits":[]},"place":"bakery",`
    + `"outfit":{},"is_reading":false,"arrivals_seen":0,`
  expect tab.stored(:local, game_key) == game + pearls
  expect tab.stored(:local, strongbox_key) == `{` + pearls
}

test "a garbled strongbox is filled again from the game, with no notice" {
  tab = open_with_two_pearls_won()
  tab.store(:local, strongbox_key, `{`, is_heard: each(false, true))
  tab.reload()
  expect tab.count(role(:alert)) == 0 and tab.is_visible("The Scandal Ball")
  expect pearls_and_seasons(tab) == ("2 of 15 pearls", 2)

  tab.store(:local, game_key, `{"has_begun":true,"season":{"visits":[]}}`, is_heard: false)
  tab.reload()
  expect pearls_and_seasons(tab) == ("2 of 15 pearls", 2)
}

test "no pearl is recovered if the game and the strongbox are both garbled" {
  tab = open_blank_tab()
  for garbled in [game_key, strongbox_key] { tab.store(:local, garbled, `{`) }
  tab.visit("/")
  expect tab.texts(role(:alert)) == [notice(0)]
}
