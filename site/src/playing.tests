// Steps that the page tests share.
import test_tabs { BrowserTab, css, open_tab }
import ./rules/calendar { Ball }
import ./rules/deeds { Deed }
import ./rules/pearls { Pearl, is_open }
import ./rules/plays { every_pearl, perfect_moves, play }
import ./rules/season { Season }
import ./rules/wardrobe { Outfit }
import ./words/script { script }

pub const admiral_and_diva: List<Text> = ["Fire sponge", "Violet frill", "Vent stones"]

pub fn open_game() -> BrowserTab {
  tab = open_tab("/")
  tab.click("Get dressed")
  tab
}

pub fn go_to(tab: BrowserTab, place: Str) { tab.click(css("[role=tab] .place-name", text: place)) }

// Changes into exactly these pieces.
pub fn dress(tab: BrowserTab, pieces: [Text]) {
  for slot in ["Bare head", "Bare back", "Bare claws"] { tab.click(slot) }
  for piece in pieces { tab.click(piece) }
}

pub fn labels(outfit: Outfit) -> List<Text> { outfit.pieces().map(piece => "{piece.label}") }

pub fn visit(tab: BrowserTab, place: Str, pieces: [Text], deed: Str) {
  go_to(tab, place)
  dress(tab, pieces)
  tab.click(deed)
}

// Makes a visit, and goes on past its story.
pub fn spend_tide(tab: BrowserTab, place: Str, pieces: [Text], deed: Str) {
  visit(tab, place, pieces, deed)
  tab.click(css(".onward button"))
}

// Each move is a deed's card, and then the pieces to wear for it.
pub fn pay_visits(tab: BrowserTab, moves: [List<Text>]) {
  for move in moves {
    deed = Deed.all.first_where(it => script(it).offer == move[0]) else panic("no such deed")
    spend_tide(tab, deed.place.label, move[1..], move[0])
  }
}

pub fn strike(tab: BrowserTab, tide: Int, deed: Str) {
  tab.click("Gossip")
  tab.click("Strike out tide {tide}: {deed}")
}

// What Seasons says of the total, and how many seasons it offers.
pub fn pearls_and_seasons(tab: BrowserTab) -> (Text, Int) {
  tab.click("Seasons")
  seen = (tab.texts(css(".pearl-total"))[0], tab.count(css(".season button")))
  tab.click("Back to the reef")
  seen
}

// Checks all that Seasons says of the pearls.
pub fn expect_pearls(tab: BrowserTab, won: Set<Pearl>) {
  if tab.is_visible("Get dressed") { tab.click("Get dressed") }
  tab.click("Seasons")
  expect tab.texts(css(".pearl-total")) == ["{won.size} of 15 pearls"]
  expect tab.texts(css(".season .pearls li")).map(it => not it.ends_with("not won"))
    == every_pearl.map(it => won.has(it))
  expect tab.texts(css(".season button"))
    == Ball.all.filter(it => is_open(won, it)).map(it => "Start the {it.label}")
  tab.click("Back to the reef")
}

pub fn do_four_chores(tab: BrowserTab) {
  spend_tide(tab, "Bakery", [], "Sweep up the crumbs")
  spend_tide(tab, "Post Office", [], "Lick the stamps")
  spend_tide(tab, "Studio", [], "Rinse the brushes")
  spend_tide(tab, "Bandstand", [], "Turn the pages")
}

// Pays the visits of a season from rules/plays.tests, on the page.
pub fn act_out(tab: BrowserTab, season: Season) {
  for paid in season.visits {
    visit(tab, paid.deed.place.label, labels(paid.outfit), script(paid.deed).offer)
    tab.click(if paid.tide == :fifth { "Dress for the ball" } else { "Next tide" })
  }
}

// Plays up to the cloakroom. The outfit of the last visit then wins all six votes.
pub fn play_perfect_moves(tab: BrowserTab) { act_out(tab, play(perfect_moves)) }

// Plays up to the cloakroom, with a promise that Otto credits to the Admiral.
pub fn promise_and_do_chores(tab: BrowserTab) {
  pay_visits(tab, [
    ["Promise to escort the mail", "Fire sponge"],
    ["Sweep up the crumbs"],
    ["Rinse the brushes"],
    ["Turn the pages"],
    ["Roll the bandages"],
  ])
}

// The button that leads on from each of the five arrivals.
pub const arrival_buttons: List<Text> = [
  "Next arrival", "Next arrival", "Next arrival", "Next arrival", "On to the vote",
]

pub fn see_the_arrivals(tab: BrowserTab) {
  for button in arrival_buttons { tab.click(button) }
}

pub fn go_to_the_vote(tab: BrowserTab) {
  tab.click("Make your entrance")
  see_the_arrivals(tab)
}
