// One player wins all fifteen pearls, from a new game. The expected figures came with the
// request for this feature, and weren't copied from the program. If one differs, suspect the code.
import test_tabs { BrowserTab, css, open_tab }
import ./playing {
  arrival_buttons, dress, go_to_the_vote, open_game, pay_visits, pearls_and_seasons,
  see_the_arrivals, visit,
}
import ./words/endings { last_word_of_all }

test "all fifteen pearls can be won" with test_tabs {
  set_time_limit(600s)
  tab = open_game()
  run_the_first_errand(tab)
  win_the_first_honor(tab)
  cause_a_scandal(tab)
  make_the_taxman_popular(tab)
  go_bare(tab)
  dress_the_admiral(tab)
  win_the_other_honors(tab)
}

fn try_on(tab: BrowserTab, pieces: [Text], votes: Str, errand: Str) {
  dress(tab, pieces)
  expect tab.texts(css(".entrance b")) == ["{votes} in this outfit.", "{errand}."]
}

fn has_lot(tab: BrowserTab, lot: Str) -> Bool {
  tab.texts(css(".originals li")).any(it => it == lot)
}

fn earned(tab: BrowserTab) -> List<Text> { tab.texts(css(".winnings li")) }

fn ballots(tab: BrowserTab) -> Text { tab.texts(css("[aria-label=Ballots] .hearts")).join(" ") }

fn start_anew(tab: BrowserTab, button: Str) {
  tab.click(button)
  tab.click("New season")
}

fn run_the_first_errand(tab: BrowserTab) {
  expect pearls_and_seasons(tab) == ("0 of 15 pearls", 1)
  pay_visits(tab, [
    ["Climb the wedding cake"],
    ["Wash the glasses", "Kelp cloak"],
    ["Break up a brawl", "Fire sponge", "Vent stones"],
    ["Declare him a genius", "Sugar kelp", "Violet frill"],
    ["Get stuck in the tuba", "Tube sponge"],
  ])
  try_on(tab, ["Fire sponge"], "3 votes", "Errand not done")
  expect has_lot(tab, "Admiral 0 Untouched")
  try_on(tab, [], "4 votes", "Errand done")
  expect has_lot(tab, "Admiral −1 Disgraced")

  tab.click("Make your entrance")
  for button in arrival_buttons[..4] { tab.click(button) }
  expect pearls_and_seasons(tab) == ("0 of 15 pearls", 1)
  tab.click("On to the vote")
  expect ballots(tab) == "−3 +2 +2 +2 −1 +2" and earned(tab) == ["Invited", "Errand"]
  expect pearls_and_seasons(tab) == ("2 of 15 pearls", 2)

  tab.click("Turn back")
  dress(tab, ["Fire sponge"])
  go_to_the_vote(tab)
  expect tab.texts(css("h2")) == ["Not on the list"]
    and pearls_and_seasons(tab) == ("2 of 15 pearls", 2)
  tab.reload()
  second = open_tab("/")
  expect pearls_and_seasons(tab) == ("2 of 15 pearls", 2)
    and pearls_and_seasons(second) == ("2 of 15 pearls", 2)
  second.close()
}

fn win_the_first_honor(tab: BrowserTab) {
  start_anew(tab, "Play again")
  pay_visits(tab, [
    ["Climb the wedding cake", "Tube sponge"],
    ["Lend her the cathedral bells", "Tube sponge", "Sea mint"],
    ["Promise to conduct her wedding", "Violet frill"],
    ["Declare him a genius", "Violet frill"],
    ["Promise to lead the keep-fit", "Sugar kelp"],
  ])
  try_on(tab, ["Tube sponge", "Pom-poms"], "6 votes", "Errand not done")
  go_to_the_vote(tab)
  expect earned(tab) == ["Invited", "Honor"] and pearls_and_seasons(tab) == ("3 of 15 pearls", 2)

  tab.click("Next season")
  tab.click("Cancel")
  expect tab.texts(css("h2")) == ["Guest of honor"]
  start_anew(tab, "Next season")
  expect tab.is_visible("The Scandal Ball") and tab.is_visible("Tide 1 of 5")
  expect tab.count(css(".crab [data-piece]")) == 0
  expect tab.is_disabled("Sugar kelp") and tab.is_disabled("Turn back")
}

fn cause_a_scandal(tab: BrowserTab) {
  visit(tab, "Bakery", ["Fire sponge"], "Order the queue into line")
  expect tab.count(css(".caller, .twist")) == 0
  expect tab.texts(css(".impression h3"))
    == ["Polly is sure that it was the Admiral.", "Otto is sure that it was the Admiral."]

  tab.click("Turn back")
  visit(tab, "Tavern", ["Violet frill"], "Promise to conduct her wedding")
  expect tab.texts(css(".twist")) == ["Just then, the Bishop walks in. The real one."]
  expect tab.texts(css(".impression li")) == [
    "You promised to conduct the conger’s wedding. +2",
    "The Duchess promised to conduct the conger’s wedding. +2",
  ]

  start_anew(tab, "Start over")
  expect tab.is_visible("The Scandal Ball")
  pay_visits(tab, [
    ["Break up a brawl", "Fire sponge", "Vent stones"],
    ["Climb the wedding cake"],
    ["Buy a round, then leave", "Fire sponge", "Kelp cloak"],
    ["Get stuck in the tuba", "Staghorn"],
    ["Lick the stamps", "Fire sponge"],
  ])
  try_on(tab, ["Staghorn"], "4 votes", "Errand not done")
  expect tab.count(css(".originals p", text: "Disgraced")) == 2
  go_to_the_vote(tab)
  expect earned(tab) == ["Invited"] and pearls_and_seasons(tab) == ("4 of 15 pearls", 2)

  tab.click("Try another outfit")
  try_on(tab, [], "4 votes", "Errand done")
  expect ["Admiral −1", "Diva −3", "Taxman −3"].all(it => has_lot(tab, "{it} Disgraced"))
  go_to_the_vote(tab)
  expect pearls_and_seasons(tab) == ("5 of 15 pearls", 3)
}

fn make_the_taxman_popular(tab: BrowserTab) {
  start_anew(tab, "Next season")
  pay_visits(tab, [
    ["Climb the wedding cake"],
    ["Promise a grant for the arts", "Tube sponge", "Sea mint"],
    ["Abolish the tax on ink", "Sugar kelp", "Kelp cloak"],
    ["Promise to conduct her wedding", "Sugar kelp"],
    ["Promise to sing at the ball", "Staghorn"],
  ])
  dress(tab, ["Kelp cloak"])
  expect tab.texts(css(".originals li"))[4].starts_with("Taxman +2 Adored")
  expect tab.texts(css(".judgment")) == ["Errand not done"]

  try_on(tab, [], "1 vote", "Errand done")
  expect tab.texts(css(".originals li"))[4].starts_with("Taxman +5 Adored")
  go_to_the_vote(tab)
  expect earned(tab).is_empty() and pearls_and_seasons(tab) == ("5 of 15 pearls", 3)

  tab.click("Try another outfit")
  try_on(tab, ["Tube sponge", "Violet frill"], "4 votes", "Errand done")
  expect tab.texts(css(".originals li"))[4].starts_with("Taxman +5 Adored")
  go_to_the_vote(tab)
  expect ballots(tab) == "−3 +2 0 +2 +2 +2" and earned(tab) == ["Invited", "Errand"]
}

fn go_bare(tab: BrowserTab) {
  start_anew(tab, "Next season")
  pay_visits(tab, [
    ["Declare him a genius", "Violet frill"],
    ["Get stuck in the tuba"],
    ["Climb the wedding cake", "Violet frill", "Vent stones"],
    ["Demand an encore", "Violet frill"],
    ["Break up a brawl", "Fire sponge", "Vent stones"],
  ])
  try_on(tab, ["Pom-poms"], "4 votes", "Errand not done")
  expect has_lot(tab, "Duchess −2 Talked about")
  try_on(tab, [], "4 votes", "Errand done")
  expect has_lot(tab, "Duchess −2 Talked about")
  go_to_the_vote(tab)
}

fn dress_the_admiral(tab: BrowserTab) {
  start_anew(tab, "Next season")
  pay_visits(tab, [
    ["Climb the wedding cake", "Sea lettuce"],
    ["Get stuck in the tuba", "Staghorn"],
    ["Promise to escort the mail", "Fire sponge"],
    ["Promise a grant for the arts", "Sea lettuce"],
    ["Promise to lead the keep-fit", "Sugar kelp", "Staghorn", "Pom-poms"],
  ])
  dress(tab, ["Fire sponge", "Sand dollars"])
  expect tab.texts(css(".originals li:first-child .owes")) == ["Owes the staghorn"]
  expect tab.texts(css(".judgment")) == ["Errand not done"]

  try_on(tab, ["Sand dollars"], "4 votes", "Errand done")
  tab.click("Make your entrance")
  expect tab.texts(css(".owed"))
    == ["A promise is a promise. The Admiral is made to wear the staghorn and the pom-poms."]

  see_the_arrivals(tab)
  expect pearls_and_seasons(tab) == ("11 of 15 pearls", 5) and not tab.is_visible("Next season")
}

fn win_honor(tab: BrowserTab, ball: Str, moves: [List<Text>], pieces: [Text]) {
  expect not tab.is_visible(last_word_of_all)
  tab.click("Seasons")
  start_anew(tab, "Start the {ball}")
  pay_visits(tab, moves)
  try_on(tab, pieces, "6 votes", "Errand not done")
  go_to_the_vote(tab)
  expect earned(tab) == ["Invited", "Honor"]
}

fn win_the_other_honors(tab: BrowserTab) {
  win_honor(
    tab,
    "Scandal Ball",
    [
      ["Promise a grant for the arts", "Sea lettuce"],
      ["Bless the sourdough", "Tube sponge", "Kelp cloak"],
      ["Buy a round, then leave", "Tube sponge", "Violet frill"],
      ["Get stuck in the tuba", "Staghorn"],
      ["Promise to escort the mail", "Fire sponge"],
    ],
    ["Staghorn", "Sand dollars"],
  )
  win_honor(
    tab,
    "Treasury Ball",
    [
      ["Answer the fan mail", "Staghorn"],
      ["Promise to conduct her wedding", "Tube sponge", "Vent stones"],
      ["Bless the sourdough", "Tube sponge", "Kelp cloak"],
      ["Wash the glasses"],
      ["Promise to sing at the ball", "Staghorn"],
    ],
    ["Tube sponge", "Violet frill"],
  )
  win_honor(
    tab,
    "Bare Ball",
    [
      ["Bless the sourdough", "Tube sponge"],
      ["Break up a brawl", "Fire sponge", "Vent stones"],
      ["Get stuck in the tuba", "Staghorn"],
      ["Abolish the tax on ink", "Kelp cloak"],
      ["Promise a grant for the arts", "Sea lettuce"],
    ],
    ["Sea lettuce", "Sand dollars"],
  )
  win_honor(
    tab,
    "Costume Ball",
    [
      ["Promise to escort the mail", "Fire sponge"],
      ["Climb the wedding cake", "Violet frill"],
      ["Get stuck in the tuba", "Tube sponge"],
      ["Promise a grant for the arts", "Sea lettuce"],
      ["Bless the sourdough", "Tube sponge", "Staghorn"],
    ],
    ["Staghorn", "Sand dollars"],
  )
  expect pearls_and_seasons(tab) == ("15 of 15 pearls", 5) and tab.is_visible(last_word_of_all)
}
