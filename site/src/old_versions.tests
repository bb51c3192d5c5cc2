// Saves that an older version of the game wrote, and tabs that are still running one.
import json
import test_tabs { css, open_blank_tab, open_tab }
import ./playing { expect_pearls, go_to_the_vote, open_game, pearls_and_seasons }
import ./rules/plays { errand_visits, reef_pair }
import ./rules/progress { Save }
import ./saves { game_key, old_staghorn, open_season, open_text, saved_game }

with test_tabs

test "a save that an earlier build wrote still opens" {
  tab = open_text(
    `{"has_begun":true,"season":{"visits":[`
      + `{"tide":"first","outfit":{"head":"fire_sponge"},"deed":"order_queue"},`
      + `{"tide":"second","outfit":{"head":"fire_sponge"},"deed":"climb_cake"}]},`
      + `"place":"bakery","outfit":{"head":"sugar_kelp"},"is_reading":false,"arrivals_seen":0}`
  )
  expect tab.is_visible("Tide 3 of 5") and tab.is_checked("Sugar kelp")
  expect tab.texts(css(".standing"))[..2] == ["Polly +2", "Otto −2"]
}

// The build before there were five seasons wrote these, on the third tide and at a vote.
const old_first_visits = `{"has_begun":true,"season":{"visits":[`
  + `{"tide":"first","outfit":{},"deed":"climb_cake"},`
  + `{"tide":"second","outfit":{"back":"kelp_cloak"},"deed":"wash_glasses"}`

const old_third_tide = old_first_visits
  + `]},"place":"tavern","outfit":{"back":"kelp_cloak"},"is_reading":false,"arrivals_seen":0}`

const old_vote = old_first_visits
  + `,{"tide":"third","outfit":{"head":"fire_sponge","claws":"vent_stones"},"deed":"stop_brawl"},`
  + `{"tide":"fourth","outfit":{"head":"sugar_kelp","back":"violet_frill"},"deed":"declare_genius"},`
  + `{"tide":"fifth","outfit":{"head":"tube_sponge"},"deed":"enter_tuba"}],"ball_outfit":{}},`
  + `"place":"bandstand","outfit":{},"is_reading":false,"arrivals_seen":5}`

test "a save from the third tide, before there were seasons, opens there with no pearls" {
  tab = open_text(old_third_tide)
  expect tab.is_visible("Tide 3 of 5") and tab.is_visible("The Reef Ball")
  tab.click("Seasons")
  expect tab.is_visible("0 of 15 pearls")
}

test "a save from before there were seasons is the Reef Ball, with no pearls before the vote" {
  tab = open_text(each(old_third_tide, old_vote.replace(`seen":5`, `seen":4`)))
  tab.click("Turn back")
  expect saved_game(tab).season.ball == :reef and saved_game(tab).pearls.is_empty()
}

test "a save from before there were seasons has its pearls if it's at the vote, and keeps them" {
  tab = open_text(old_vote)
  expect tab.texts(css("h2")) == ["You are invited"]
  expect tab.texts(css(".winnings li")) == ["Invited", "Errand"]
  expect tab.is_visible("You have 2 of 15 pearls.")
  tab.click("Turn back")
  expect saved_game(tab).pearls == reef_pair
}

test "the pearls of an old tab's vote are kept once this tab has shown them" {
  tab = open_game()
  tab.store(:local, game_key, old_vote)
  expect tab.is_visible("You have 2 of 15 pearls.")
  tab.store(:local, game_key, old_third_tide)
  expect pearls_and_seasons(tab) == ("2 of 15 pearls", 2)
}

test "pearls outlast a save by a tab of the one-season game, whether or not this one is open" {
  var tab = open_season(errand_visits(:reef))
  go_to_the_vote(tab)
  tab.click("Next season")
  tab.click("New season")
  if each(false, true) {
    tab.close()
    open_blank_tab().store(:local, game_key, old_staghorn)
    tab = open_tab("/")
  } else {
    tab.store(:local, game_key, old_staghorn)
  }

  expect pearls_and_seasons(tab) == ("2 of 15 pearls", 2)
  tab.reload()
  expect pearls_and_seasons(tab) == ("2 of 15 pearls", 2)

  tab.click("Seasons")
  tab.click("Start the Scandal Ball")
  tab.reload()
  expect tab.is_visible("The Scandal Ball") and pearls_and_seasons(tab) == ("2 of 15 pearls", 2)
}

// The old game's storage.slot sets aside a text that it can't read, or that it drops a field from.
test "pearls outlast an old tab that saved over them before this build was ever opened" {
  tab = open_blank_tab()
  tab.store(:local, "{game_key}.{each("replaced", "unread")}", json.encode(Save {
    pearls: reef_pair,
  }))

  tab.store(:local, game_key, old_staghorn)
  tab.visit("/")
  expect_pearls(tab, reef_pair)
}
