// Visits struck out on the page, from a new game. The expected figures came with the
// request for this feature, and weren't copied from the program. If one differs, suspect the code.
import test_tabs { BrowserTab, css, open_tab }
import ./playing {
  dress, go_to, go_to_the_vote, open_game, pay_visits, pearls_and_seasons, strike, visit,
}

with test_tabs

fn own_hearts(tab: BrowserTab) -> Text { tab.texts(css(".standing .hearts")).join(" ") }

fn lot(tab: BrowserTab, original: Str) -> Text {
  tab.texts(css(".originals li")).first_where(it => it.starts_with(original)) else panic("no lot")
}

fn expect_dressing(tab: BrowserTab, tide: Int, place: Str, pieces: [Text]) {
  expect tab.count(css("dialog")) == 0 and tab.is_visible("Tide {tide} of 5")
  expect tab.texts(css("[aria-selected=true] .place-name")) == ["{place}"]
  expect tab.texts(css(".wearing b")) == pieces
}

// What Gossip says of who has the credit, for each memory.
fn credits(tab: BrowserTab) -> List<Text> {
  tab.click("Gossip")
  seen = tab.texts(css("tbody td")).chunks(6).map(row => "{row[4]}")
  tab.click("Back to the reef")
  seen
}

test "a visit that moves up a tide meets that tide's caller" {
  tab = open_game()
  tab.click("Gossip")
  expect tab.count(css(".visits")) == 0
  tab.click("Back to the reef")

  pay_visits(tab, [["Sweep up the crumbs"], ["Order the queue into line", "Fire sponge"]])
  expect lot(tab, "Admiral") == "Admiral 0 Talked about"
  tab.click("Gossip")
  expect tab.texts(css(".visits li > div"))
    == ["Tide 1 Sweep up the crumbs Bare", "Tide 2 Order the queue into line Fire sponge"]

  tab.click("Strike out tide 1: Sweep up the crumbs")
  expect_dressing(tab, 2, "Bakery", [])
  expect credits(tab) == ["You, since seeing two on tide 1", "You, since seeing two on tide 1"]
  expect own_hearts(tab) == "+2 −2 0 0 0 0" and lot(tab, "Admiral") == "Admiral 0 Untouched"
  expect not tab.is_disabled("Sweep up the crumbs")
}

test "a slip that's struck out never gave the crab away" {
  tab = open_game()
  pay_visits(tab, [
    ["Read the postcards aloud", "Staghorn", "Sea mint"],
    ["Answer the fan mail", "Staghorn", "Pom-poms"],
    ["Wash the glasses"],
  ])
  expect own_hearts(tab) == "0 −1 +1 0 0 0"

  // The hearts don't show beside a story, so the third is told again.
  tab.click("Turn back")
  visit(tab, "Tavern", [], "Wash the glasses")
  strike(tab, 2, "Answer the fan mail")
  expect own_hearts(tab) == "0 0 +2 0 0 0" and lot(tab, "Diva") == "Diva −3 Disgraced"
  expect_dressing(tab, 3, "Post Office", ["Staghorn", "Pom-poms"])
  tab.reload()
  expect_dressing(tab, 3, "Post Office", ["Staghorn", "Pom-poms"])
  expect_dressing(open_tab("/"), 3, "Post Office", ["Staghorn", "Pom-poms"])

  tab.click("Turn back")
  expect_dressing(tab, 2, "Tavern", [])
  expect not tab.is_disabled("Wash the glasses")
}

fn escort_warnings(tab: BrowserTab) -> List<Text> {
  go_to(tab, "Post Office")
  dress(tab, ["Fire sponge"])
  expect not tab.is_disabled("Promise to escort the mail")
  tab.texts(css("[data-deed=escort_mail] .warning"))
}

test "a promise that's struck out is owed by nobody, and clashes with nothing" {
  tab = open_game()
  pay_visits(tab, [["Promise to sing at the ball", "Staghorn"], ["Sweep up the crumbs"]])
  expect lot(tab, "Diva").ends_with("Owes the violet frill")
  expect escort_warnings(tab) == ["Clashes with the violet frill, promised earlier."]

  strike(tab, 1, "Promise to sing at the ball")
  expect tab.count(css(".owes")) == 0 and escort_warnings(tab).is_empty()
  strike(tab, 1, "Sweep up the crumbs")
  expect tab.is_visible("Tide 1 of 5") and tab.is_disabled("Turn back")
}

test "a strike at the vote takes back the entrance, and keeps the pearls and the season" {
  set_time_limit(120s)
  tab = open_game()
  mend_a_near_miss(tab)
  strike_in_the_next_season(tab)
}

fn mend_a_near_miss(tab: BrowserTab) {
  pay_visits(tab, [
    ["Climb the wedding cake", "Tube sponge"],
    ["Promise to escort the mail", "Fire sponge"],
    ["Promise to sing at the ball", "Staghorn"],
    ["Declare him a genius", "Fire sponge", "Violet frill"],
    ["Promise to lead the keep-fit", "Tube sponge", "Pom-poms"],
  ])
  dress(tab, ["Staghorn", "Pom-poms"])
  go_to_the_vote(tab)
  expect tab.texts(css(".winnings li")) == ["Invited"]

  strike(tab, 2, "Promise to escort the mail")
  expect_dressing(tab, 5, "Post Office", ["Fire sponge"])
  expect pearls_and_seasons(tab) == ("1 of 15 pearls", 1)
  expect own_hearts(tab) == "+2 +2 0 +2 +1 +2"
  expect credits(tab).any(it => it == "You, since the violet frill slipped on tide 3")

  pay_visits(tab, [["Break up a brawl", "Fire sponge", "Vent stones"]])
  dress(tab, ["Pom-poms"])
  tab.click("Make your entrance")
  for name in ["Admiral", "Duchess", "Bishop", "Diva", "Taxman"] {
    expect tab.texts(css("h2")) == ["Enter the {name}"]
    tab.click(css(".onward button"))
  }

  expect tab.texts(css("[aria-label=Ballots] .hearts")).join(" ") == "+2 +2 +2 +2 −3 −2"
  expect tab.texts(css(".winnings li")) == ["Invited", "Errand"]
}

fn strike_in_the_next_season(tab: BrowserTab) {
  tab.click("Next season")
  tab.click("New season")
  pay_visits(tab, [["Roll the bandages"], ["Promise to conduct her wedding", "Violet frill"]])
  expect tab.texts(css(".originals li:has(.owes) b")) == ["Duchess", "Bishop"]
  expect tab.texts(css(".owes")) == ["Owes the tube sponge", "Owes the tube sponge"]

  strike(tab, 1, "Roll the bandages")
  expect tab.is_visible("The Scandal Ball") and own_hearts(tab) == "0 0 +2 0 0 0"
  expect tab.texts(css(".tides .sr-only"))[0] == "First tide: the Bishop calls at the Tavern"
  expect tab.texts(css(".originals li:has(.owes) b")) == ["Duchess"]
  expect tab.texts(css(".owes")) == ["Owes the tube sponge"]
  expect pearls_and_seasons(tab) == ("2 of 15 pearls", 2)
}
