// The game is saved after each move, and a reload goes on from there.
import test_tabs { css }
import ./playing { admiral_and_diva, dress, go_to, open_game, play_perfect_moves, visit }

with test_tabs

test "a reload keeps the outfit, the place and the story that's being read" {
  tab = open_game()
  go_to(tab, "Studio")
  dress(tab, admiral_and_diva)
  tab.reload()
  expect tab.texts(css(".thought text")) == ["Admiral", "Diva"]

  tab.click("Pose for a heroic portrait")
  tab.reload()
  expect tab.texts(css("h2")) == ["Pose for a heroic portrait"]
}

test "a reload at the ball goes on from the same arrival" {
  tab = open_game()
  play_perfect_moves(tab)
  tab.click("Make your entrance")
  tab.click("Next arrival")
  tab.reload()
  expect tab.texts(css("h2")) == ["Enter the Duchess"]
}

test "the game can still be played when nothing can be saved" {
  tab = open_game()
  tab.set_storage_full(true)
  visit(tab, "Bakery", admiral_and_diva, "Order the queue into line")
  tab.click("Next tide")
  expect tab.has_text(css(".goal"), "Votes so far: 1.")
}
