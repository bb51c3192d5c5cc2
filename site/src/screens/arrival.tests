import test_tabs { css }
import ../playing {
  arrival_buttons, do_four_chores, dress, open_game, pay_visits, play_perfect_moves,
  promise_and_do_chores, spend_tide,
}

with test_tabs

test "all five originals turn up, and each hears what is still credited to them" {
  tab = open_game()
  play_perfect_moves(tab)
  dress(tab, [])
  tab.click("Make your entrance")

  expected: List<(Text, List<Text>)> = [
    (
      "Admiral",
      [
        "Otto, to the one who promised to escort the mail +2",
        "Maureen, to the one who promised to escort the mail +2",
      ],
    ),
    ("Duchess", []),
    ("Bishop", ["Shelley, to the one who got stuck in the tuba −3"]),
    (
      "Diva",
      [
        "Otto, to the one who drilled the bakery queue −2",
        "Shelley, to the one who saw genius in a drop cloth −1",
      ],
    ),
    ("Taxman", ["Finn, to the one who lent out the cathedral bells −2"]),
  ]

  for i, (name, remarks) in expected {
    expect tab.texts(css("h2")) == ["Enter the {name}"]
    expect tab.texts(css(".about")) == remarks
    expect tab.count(css(".feeling")) == remarks.size
    expect tab.is_visible("A promise is a promise. The {name} is made to wear the staghorn.")
      == (name == "Admiral")
    tab.click(arrival_buttons[i])
  }

  expect tab.texts(css(".epilogue .hearts")) == ["+4", "0", "−3", "−3", "−2"]
  expect tab.has_text(css(".epilogue"), "The Bishop hears his own confession")
}

test "those who see two Admirals take his promise off him" {
  tab = open_game()
  play_perfect_moves(tab)
  tab.click("Make your entrance")
  expect tab.count(css(".stamp")) == 4 and tab.count(css(".owed")) == 0
  expect tab.texts(css(".about")) == ["Otto moves it to you +2", "Maureen moves it to you +2"]
}

test "all who see two are stamped, but only one who had credited the original speaks" {
  tab = open_game()
  promise_and_do_chores(tab)
  dress(tab, ["Fire sponge"])
  tab.click("Make your entrance")
  expect tab.is_visible("Arrival 1 of 5")
  expect tab.texts(css(".stamp")) == ["TWO?!", "TWO?!", "TWO?!"]
  expect tab.texts(css(".stage > :has(.stamp) .name-tag")) == ["Polly", "Otto", "Pablo"]
  expect tab.texts(css(".said"))
    == ["“Two of them? Then it was that crab who promised to escort the mail!”"]
  expect tab.texts(css(".about")) == ["Otto moves it to you −2"]

  tab.click("Next arrival")
  expect tab.texts(css("h2")) == ["Enter the Duchess"] and tab.count(css(".stamp, .remark")) == 0
  expect tab.texts(css(".outlook")) == ["Only “Good evening.”"]
}

test "turning back in the middle of the arrivals starts them again" {
  tab = open_game()
  play_perfect_moves(tab)
  for button in ["Make your entrance", "Next arrival", "Turn back", "Make your entrance"] {
    tab.click(button)
  }

  expect tab.texts(css("h2")) == ["Enter the Admiral"]
}

test "an original is thanked in each witness's own words, and wears what was promised" {
  tab = open_game()
  play_perfect_moves(tab)
  dress(tab, [])
  tab.click("Make your entrance")
  expect tab.texts(css(".said")) == [
    "“The night mail leaves at twelve, through the shark trench. You’re in front.”",
    "“I’ve ordered the good rum, now that you’re guarding it.”",
  ]
  expect tab.texts(css(".feeling text")) == ["+2 ♥", "+2 ♥"]
  expect tab.has_text(css(".fate"), "He accepts a medal.")
  expect tab.count(css(".original [data-piece=staghorn]")) == 1

  for _ in 0..2 { tab.click("Next arrival") }
  expect tab.texts(css(".feeling text")) == ["−3 ♥"] and tab.has_text(css(".fate"), "is shocked")
  expect tab.count(css(".original [data-piece]")) == 0
}

test "an original who owes three pieces is told so once, in one sentence" {
  tab = open_game()
  pay_visits(tab, [
    ["Promise to model her icing", "Violet frill"],
    ["Promise to conduct her wedding", "Violet frill"],
    ["Promise to lead the keep-fit", "Violet frill"],
    ["Sweep up the crumbs"],
    ["Lick the stamps"],
  ])
  tab.click("Make your entrance")
  tab.click("Next arrival")
  expect tab.texts(css(".owed")) == [
    "A promise is a promise. The Duchess is made to wear the tube sponge, the sugar kelp and the pom-poms.",
  ]
}

test "a remark worth no hearts leaves the Duchess with neither thanks nor blame" {
  tab = open_game()
  spend_tide(tab, "Tavern", ["Violet frill"], "Wash the glasses")
  do_four_chores(tab)
  tab.click("Make your entrance")
  tab.click("Next arrival")
  words = "Nobody has thanked or blamed the Duchess for a thing. She is furious."
  expect tab.texts(css(".about")) == ["Pablo, to the one who washed the glasses 0"]
  expect tab.texts(css(".fate")) == [words]

  for button in arrival_buttons[1..] { tab.click(button) }
  expect tab.texts(css(".epilogue p"))[1] == "{words} 0"
}
