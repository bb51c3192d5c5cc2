// A save that's garbled or breaks the rules loses its season, but keeps what pearls it can.
import json
import random
import test_tabs { BrowserTab, css, open_blank_tab, open_tab, role }
import ./playing { expect_pearls, open_game, pearls_and_seasons, visit }
import ./rules/cloakroom { rehearse }
import ./rules/pearls { Pearl }
import ./rules/plays { bare, errand_visits, every_pearl, five_chores, play, reef_pair }
import ./rules/progress { Save }
import ./rules/season { Season }
import ./rules/wardrobe { Outfit }
import ./saves {
  game_key, notice, open_saved, open_text, save_unheard, saved_game, saved_text, strongbox_key,
}

with test_tabs

test "a saved game that breaks the rules is replaced by a new one" {
  tab = open_game()
  visit(tab, "Bakery", [], "Sweep up the crumbs")
  honest = saved_text(tab)
  tab.store(:local, game_key, honest.replace("sweep_crumbs", "order_queue"))
  tab.reload()
  tab.click("Get dressed")
  expect tab.is_disabled("Turn back")
}

test "a save is refused for a piece in the wrong slot, a piece never owned, or an early ball" {
  tab = open_game()
  visit(tab, "Bakery", ["Fire sponge"], "Sweep up the crumbs")
  honest = saved_text(tab)
  forged = each(
    honest.replace("fire_sponge", "staghorn"),
    honest.replace("fire_sponge", "urchin"),
    honest.replace(`"visits":`, `"ball_outfit":{},"visits":`),
  )
  expect forged != honest
  tab.store(:local, game_key, forged)
  tab.reload()
  expect tab.is_visible(notice(0))
  tab.click("Get dressed")
  expect tab.is_disabled("Turn back")
}

test "a save that's playing a season that isn't open can't be read" {
  won = each(Set<Pearl>(), reef_pair)
  expect open_saved(Save { season: Season(:treasury), pearls: won }).is_visible(notice(won.size))
}

test "the title has no notice when there's no save, or one that can be read" {
  tab = if each(false, true) { open_text(json.encode(Save {})) } else { open_tab("/") }
  expect tab.is_visible("Get dressed") and tab.count(css(".lost-save")) == 0
  tab.reload()
  expect tab.is_visible("Get dressed") and tab.count(css(".lost-save")) == 0
}

test "the title says that a save couldn't be read, until the player gets dressed" {
  honest = json.encode(Save { has_begun: true, season: play([(bare, :sweep_crumbs)]) })
  unreadable: List<Text> = [`{`, "", "null", honest.replace("sweep_crumbs", "order_queue")]
  tab = open_text(each(unreadable))
  expect tab.is_visible(notice(0))
  tab.reload()
  expect tab.is_visible(notice(0))

  tab.click("Get dressed")
  expect tab.count(css(".lost-save")) == 0
  tab.reload()
  expect tab.is_visible("Tide 1 of 5") and tab.count(css(".lost-save")) == 0
}

test "Get dressed under the notice doesn't erase a season that another tab has begun" {
  tab = open_text(`{`)
  save_unheard(tab, Save { has_begun: true, season: five_chores() })
  tab.click("Get dressed")
  expect saved_game(tab).season == five_chores() and tab.is_visible("Make your entrance")
}

// The title has to say the same after a reload, since the damaged save is still there.
fn go_past_notice(tab: BrowserTab, pearls: Int) {
  expect tab.texts(role(:alert)) == [notice(pearls)]
  tab.reload()
  expect tab.texts(role(:alert)) == [notice(pearls)]
  tab.click("Get dressed")
}

fn scandal_save() -> Text {
  season = play([(Outfit { head: :fire_sponge }, :order_queue)], ball: :scandal)
  json.encode(Save { has_begun: true, season, pearls: Set.of(every_pearl) })
}

test "a save with a visit that isn't allowed, or an unknown place, keeps its pearls" {
  (was, now) = each(("fire_sponge", "tube_sponge"), ("bakery", "moon"))
  tab = open_text(scandal_save().replace(was, now))
  go_past_notice(tab, 15)
  expect tab.is_visible("Tide 1 of 5") and tab.is_visible("The Reef Ball")
  expect ["Bare head", "Bare back", "Bare claws"].all(it => tab.is_checked(it))
  expect pearls_and_seasons(tab) == ("15 of 15 pearls", 5)
  tab.reload()
  expect tab.count(css(".lost-save")) == 0 and pearls_and_seasons(tab) == ("15 of 15 pearls", 5)
}

test "a pearl that's listed twice is kept once, and an unknown one is ignored" {
  invited = `{"ball":"reef","prize":"invited"}`
  text = `{"has_begun":true,"season":{"ball":"scandal","visits":[]},"pearls":[`
    + "{invited},{invited},"
    + `{"ball":"reef","prize":"gold"}]}`
  tab = open_text(text)
  go_past_notice(tab, 1)
  expect pearls_and_seasons(tab) == ("1 of 15 pearls", 1)
}

test "a refused season wins no pearl at its vote, and text that's cut short gives none" {
  vote = Save { has_begun: true, season: rehearse(errand_visits(:reef), bare), arrivals_seen: 5 }
  whole = scandal_save()
  text = each(json.encode(vote).replace("bakery", "moon"), "{whole[..whole.size - 1]}")
  tab = open_text(text)
  go_past_notice(tab, 0)
  expect pearls_and_seasons(tab) == ("0 of 15 pearls", 1)
}

// A part of a save, and a value that's wrong there.
const damages: List<(Text, Text)> = [
  ("has_begun", `"yes"`),
  ("season", "7"),
  ("season.ball", `"moon"`),
  ("season.visits", "[]"),
  ("season.visits.0.deed", `"order_queue"`),
  ("season.visits.2.outfit.head", `"staghorn"`),
  ("season.ball_outfit.head", `"urchin"`),
  ("place", "null"),
  ("outfit", "[]"),
  ("is_reading", "2"),
  ("arrivals_seen", "-1"),
  ("pearls.0", `{"ball":"moon","prize":"honor"}`),
]

test "whichever part of a save is damaged, the page has just the pearls that it lists" {
  set_time_limit(120s)
  at = each(0..damages.size)
  (path, wrong) = damages[at]
  var dice = random.new(u64(at))
  drawn = every_pearl.filter(_ => dice.below(2) == 0)
  season = rehearse(errand_visits(:reef), bare)
  vote = Save { has_begun: true, season, arrivals_seen: 5, pearls: Set.of(drawn) }
  var tree = json.parse(json.encode(vote)).tree()
  expect tree.put_at(path.split('.').list(), json.parse(wrong).tree())

  listed = Set.of(if path == "pearls.0" { drawn[1..] } else { drawn[..] })
  tab = open_text(tree.json())
  go_past_notice(tab, listed.size)
  expect tab.is_visible("Tide 1 of 5") and tab.is_visible("The Reef Ball")
  expect_pearls(tab, listed)
}

test "the notice counts the pearls from before the damage, and follows further damage" {
  tab = open_saved(Save { pearls: reef_pair })
  tab.store(:local, game_key, `{`)
  tab.reload()
  expect tab.texts(role(:alert)) == [notice(2)]
  tab.store(:local, game_key, scandal_save().replace("bakery", "moon"))
  expect tab.texts(role(:alert)) == [notice(15)]
}

test "a tab that missed the damage keeps its pearls as it saves over it" {
  tab = open_tab("/")
  tab.store(:local, game_key, scandal_save().replace("bakery", "moon"), is_heard: false)
  tab.click("Get dressed")
  expect_pearls(tab, Set.of(every_pearl))
}

test "a season that its own save doesn't open is refused, whatever pearls are kept elsewhere" {
  tab = open_saved(Save { pearls: reef_pair })
  season = rehearse(errand_visits(:scandal), bare)
  tab.store(:local, game_key, json.encode(Save { has_begun: true, season, arrivals_seen: 5 }))
  tab.reload()
  expect tab.texts(role(:alert)) == [notice(2)]
}

test "no pearl is recovered if the game and the strongbox are both garbled" {
  tab = open_blank_tab()
  for garbled in [game_key, strongbox_key] { tab.store(:local, garbled, `{`) }
  tab.visit("/")
  expect tab.texts(role(:alert)) == [notice(0)]
}
