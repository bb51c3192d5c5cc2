import test_tabs { css, open_tab }
import ../playing { open_game }

with test_tabs

test "the rules can be read again during the game" {
  tab = open_game()
  tab.click("How to play")
  expect tab.has_text(css("dialog"), "Fourth tide: the Diva calls at the Clinic")
  tab.click("Back to the reef")
  expect tab.count(css("dialog")) == 0
}

test "the keyboard can find out where a locked piece goes, and where it comes from" {
  tab = open_tab("/")
  tab.press_in("Get dressed", "enter")
  tab.press_in("How to play", "enter")
  expect tab.has_text(css("dialog"), "Urchin: for your head, from a blunder at the Clinic")
}

test "How to play explains errands, pearls and the four fates" {
  tab = open_game()
  tab.click("How to play")
  expect tab.has_text(css("dialog"), "Each season has an errand")
  for term in ["Adored", "Disgraced", "Talked about", "Untouched", "Invited", "Errand", "Honor"] {
    expect tab.texts(css("dialog li")).count(it => it.starts_with("{term}: ")) == 1
  }
}

test "How to play explains striking out a visit" {
  tab = open_game()
  tab.click("How to play")
  expect tab.has_text(css("dialog"), "Gossip lists your visits. Strike one out")
}
