import test_tabs { css }
import ../playing { admiral_and_diva, open_game, visit }

with test_tabs

test "the real Admiral undeceives Polly, while Otto goes on blaming the Diva" {
  tab = open_game()
  visit(tab, "Bakery", admiral_and_diva, "Order the queue into line")
  expect tab.has_text(css("blockquote"), "Admiral! I’d know that shade of red anywhere.")
  expect tab.count(css(".caller")) == 1 and tab.count(css(".stamp")) == 1
  expect tab.texts(css(".impression h3")) == [
    "Polly saw two of the Admiral. One was you all along!",
    "Otto is sure that it was the Diva.",
  ]
  expect tab.texts(css(".impression li"))
    == ["You drilled the bakery queue. +2", "The Diva drilled the bakery queue. −2"]

  tab.click("Next tide")
  expect tab.is_disabled("Order the queue into line") and tab.is_visible("Already done")
}

test "a slipped hat brings home an earlier blunder in the same disguise" {
  tab = open_game()
  visit(tab, "Bakery", ["Tube sponge"], "Climb the wedding cake")
  expect tab.texts(css(".impression li"))
    == ["The Bishop climbed the wedding cake. −3", "You climbed the wedding cake. +2"]
  expect tab.texts(css(".keepsake")) == ["New in your wardrobe: Sugar kelp"]
  tab.click("Next tide")
  expect not tab.is_disabled("Sugar kelp")

  tab.click("Bless the sourdough")
  expect tab.count(css(".loose [data-piece=tube_sponge]")) == 1 and tab.count(css(".caller")) == 0
  expect tab.texts(css(".impression h3"))
    == ["Polly saw the Bishop come apart. It was you all along!", "Otto knew that it was you."]
  expect tab.texts(css(".impression li")) == [
    "You climbed the wedding cake. −3",
    "You blessed the sourdough. +2",
    "You blessed the sourdough. −1",
  ]
}

test "a neighbor who finds the crab out again doesn't list what had already moved" {
  tab = open_game()
  visit(tab, "Bakery", admiral_and_diva, "Order the queue into line")
  tab.click("Next tide")
  visit(tab, "Bakery", ["Tube sponge"], "Bless the sourdough")
  expect tab.texts(css("[aria-label=Polly] li")) == ["You blessed the sourdough. +2"]
}

test "a neighbor who sees a piece slip and then the original names the piece" {
  tab = open_game()
  visit(tab, "Bakery", ["Tube sponge", "Staghorn"], "Bless the sourdough")
  expect tab.texts(css(".twist")) == [
    "Off with the tube sponge! You scramble back into costume.",
    "Just then, the Admiral walks in. The real one.",
  ]
  expect tab.texts(css(".thought .stamp")) == ["IT’S A CRAB!", "IT’S A CRAB!"]
  expect tab.texts(css("[aria-label=Otto] h3"))
    == ["Otto saw the Admiral come apart. It was you all along!"]

  tab.click("Gossip")
  expect tab.texts(css("tbody tr:nth-child(2) td"))[2..]
    == ["Otto", "The Admiral", "You, since the tube sponge slipped on tide 1", "−1"]
}

test "the story of a promise names the piece that's owed" {
  tab = open_game()
  visit(tab, "Post Office", ["Fire sponge"], "Promise to escort the mail")
  expect tab.texts(css(".keepsake"))
    == ["Whoever is held to this promise has to wear the staghorn at the ball."]
}
