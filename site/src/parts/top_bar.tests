import test_tabs { css }
import ../playing { dress, go_to, open_game, visit }

with test_tabs

test "the tide moves on once the story has been read" {
  tab = open_game()
  visit(tab, "Tavern", [], "Wash the glasses")
  expect tab.texts(css("[aria-current=step]")) == ["First tide: the Admiral calls at the Bakery"]
  tab.click("Next tide")
  expect tab.is_visible("Tide 2 of 5")
  expect tab.texts(css("[aria-current=step]")) == ["Second tide: the Bishop calls at the Bandstand"]
}

test "turning back restores the place and the outfit, and takes back the loot" {
  tab = open_game()
  expect tab.is_disabled("Turn back")
  visit(tab, "Clinic", ["Sea mint"], "Shuffle the patients’ charts")
  tab.click("Next tide")
  go_to(tab, "Studio")
  dress(tab, ["Urchin"])

  tab.click("Turn back")
  expect tab.texts(css("[aria-selected=true] .place-name")) == ["Clinic"]
  expect tab.is_checked("Sea mint") and tab.is_checked("Bare head") and tab.is_disabled("Urchin")
  expect not tab.is_disabled("Shuffle the patients’ charts") and tab.is_disabled("Turn back")
}

test "starting over asks first" {
  tab = open_game()
  visit(tab, "Tavern", [], "Wash the glasses")
  tab.click("Start over")
  tab.press("escape")
  expect tab.is_visible("Next tide")

  tab.click("Start over")
  tab.click("New season")
  expect tab.has_text(css(".goal"), "Votes so far: 0.") and tab.is_disabled("Turn back")
}
