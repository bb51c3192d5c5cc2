// Pearls have to outlast whatever becomes of the saved season.
import test_tabs { open_blank_tab, open_tab }
import ./playing { go_to_the_vote, open_season, standing }
import ./rules/plays { errand_visits }

with test_tabs

const key = "mistaken-for-the-admiral"

// What a tab of the one-season game saves when the staghorn is put on.
const old_staghorn = `{"has_begun":true,"season":{"visits":[]},"place":"bakery",`
  + `"outfit":{"back":"staghorn"},"is_reading":false,"arrivals_seen":0}`

test "pearls outlast a save by a tab of the one-season game, whether or not this one is open" {
  var tab = open_season(errand_visits(:reef))
  go_to_the_vote(tab)
  tab.click("Next season")
  tab.click("New season")
  if each(false, true) {
    tab.close()
    open_blank_tab().store(:local, key, old_staghorn)
    tab = open_tab("/")
  } else {
    tab.store(:local, key, old_staghorn)
  }

  expect standing(tab) == ("2 of 15 pearls", 2)
  tab.reload()
  expect standing(tab) == ("2 of 15 pearls", 2)

  tab.click("Seasons")
  tab.click("Start the Scandal Ball")
  tab.reload()
  expect tab.is_visible("The Scandal Ball") and standing(tab) == ("2 of 15 pearls", 2)
}
