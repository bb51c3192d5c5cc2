import test_tabs { css }
import ../playing {
  do_four_chores, dress, open_game, play_perfect_moves, promise_and_do_chores, spend_tide,
}

with test_tabs

test "the cloakroom says how each neighbor would vote on the outfit that's being tried" {
  tab = open_game()
  play_perfect_moves(tab)
  dress(tab, [])
  expect tab.texts(css(".tally"))
    == ["Polly +2", "Otto 0", "Maureen 0", "Pablo +2", "Shelley +3", "Finn +2"]
  expect tab.texts(css(".won .tally")) == ["Polly +2", "Pablo +2", "Shelley +3", "Finn +2"]
  expect tab.has_text(css(".entrance"), "4 votes in this outfit.")

  dress(tab, ["Fire sponge", "Staghorn", "Vent stones"])
  expect tab.texts(css(".thought text"))
    == ["Admiral", "Admiral", "Admiral", "Admiral", "Diva", "Just you"]
  expect tab.has_text(css(".entrance"), "6 votes in this outfit.")

  // Trying an outfit on doesn't change what anyone believes.
  expect tab.texts(css("[data-of=shelley] li"))
    == ["The Duchess 0", "The Bishop −3", "The Diva −1", "You +3"]
}

test "it warns of a promise that the outfit would claim and break" {
  tab = open_game()
  play_perfect_moves(tab)
  expect tab.count(css(".broken")) == 0
  tab.click("Bare back")
  expect tab.texts(css("[aria-label=Otto] .broken")) == ["Broken promise: no staghorn"]
  expect tab.texts(css("[aria-label=Otto] .tally")) == ["Otto −2"]
}

test "a neighbor's figures count a broken promise against the crab, and add up to its total" {
  tab = open_game()
  spend_tide(tab, "Post Office", ["Fire sponge"], "Promise to escort the mail")
  do_four_chores(tab)
  dress(tab, ["Fire sponge"])
  expect tab.texts(css(".tally"))[1..3] == ["Otto −1", "Maureen −2"]
  expect tab.texts(css("[data-of=otto] li"))
    == ["The Admiral −2", "The Diva 0", "The Taxman 0", "You +1"]
  expect tab.texts(css("[data-of=maureen] li"))
    == ["The Admiral 0", "The Bishop 0", "The Taxman 0", "You −2"]

  // A promise that stays with the Admiral is one that he'll be made to keep.
  dress(tab, [])
  expect tab.texts(css("[data-of=otto] li"))
    == ["The Admiral +2", "The Diva 0", "The Taxman 0", "You +1"]
}

test "the charts are shown a sense at a time" {
  tab = open_game()
  promise_and_do_chores(tab)
  expect tab.texts(css("figcaption")) == ["Polly goes by color", "Pablo goes by color"]
  tab.click("Outline")
  expect tab.texts(css("figcaption")) == ["Otto goes by outline", "Shelley goes by outline"]
  tab.click("Smell")
  expect tab.texts(css("figcaption")) == ["Maureen goes by smell", "Finn goes by smell"]
}

test "the first Tab in the cloakroom goes to the wardrobe" {
  tab = open_game()
  play_perfect_moves(tab)
  tab.press("tab")
  expect tab.is_focused("Fire sponge")
}

test "on a phone, the stage doesn't hide the rack that the keyboard goes back to" {
  set_time_limit(120s)
  tab = open_game()
  play_perfect_moves(tab)
  tab.resize(320, 580)
  tab.scroll_by(css(".wardrobe"), 0.0, 360.0)
  tab.press_in("Vent stones", "shift+tab")
  expect tab.is_focused("Staghorn")
  expect not tab.bounding_box("Staghorn").overlaps(tab.bounding_box(css(".mirror")))
}
