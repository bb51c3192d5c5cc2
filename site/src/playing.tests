// Steps that the page tests share.
import test_tabs { BrowserTab, css, open_tab }
import ./rules/deeds { Deed }
import ./words/script { script }

pub const admiral_and_diva: List<Text> = ["Fire sponge", "Violet frill", "Vent stones"]

pub fn open_game() -> BrowserTab {
  tab = open_tab("/")
  tab.click("Get dressed")
  tab
}

pub fn go_to(tab: BrowserTab, place: Str) { tab.click(css("[role=tab] .place-name", text: place)) }

// Changes into exactly these pieces.
pub fn dress(tab: BrowserTab, pieces: [Text]) {
  for slot in ["Bare head", "Bare back", "Bare claws"] { tab.click(slot) }
  for piece in pieces { tab.click(piece) }
}

pub fn visit(tab: BrowserTab, place: Str, pieces: [Text], deed: Str) {
  go_to(tab, place)
  dress(tab, pieces)
  tab.click(deed)
}

// Makes a visit, and goes on past its story.
pub fn spend_tide(tab: BrowserTab, place: Str, pieces: [Text], deed: Str) {
  visit(tab, place, pieces, deed)
  tab.click(css(".onward button"))
}

// Each move is a deed's card, and then the pieces to wear for it.
pub fn pay_visits(tab: BrowserTab, moves: [List<Text>]) {
  for move in moves {
    deed = Deed.all.first_where(it => script(it).offer == move[0]) else panic("no such deed")
    spend_tide(tab, deed.place.label, move[1..], move[0])
  }
}

pub fn strike(tab: BrowserTab, tide: Int, deed: Str) {
  tab.click("Gossip")
  tab.click("Strike out tide {tide}: {deed}")
}

// What Seasons says of the total, and how many seasons it offers.
pub fn standing(tab: BrowserTab) -> (Text, Int) {
  tab.click("Seasons")
  seen = (tab.texts(css(".pearl-total"))[0], tab.count(css(".season button")))
  tab.click("Back to the reef")
  seen
}

pub fn do_four_chores(tab: BrowserTab) {
  spend_tide(tab, "Bakery", [], "Sweep up the crumbs")
  spend_tide(tab, "Post Office", [], "Lick the stamps")
  spend_tide(tab, "Studio", [], "Rinse the brushes")
  spend_tide(tab, "Bandstand", [], "Turn the pages")
}

// Plays up to the cloakroom. The outfit of the last visit then wins all six votes.
pub fn play_five_visits(tab: BrowserTab) {
  visit(tab, "Bakery", admiral_and_diva, "Order the queue into line")
  tab.click("Next tide")
  visit(tab, "Bandstand", ["Fire sponge", "Kelp cloak", "Sea mint"], "Lend her the cathedral bells")
  tab.click("Next tide")
  visit(tab, "Bandstand", ["Tube sponge", "Kelp cloak"], "Get stuck in the tuba")
  tab.click("Next tide")
  visit(tab, "Studio", ["Fire sponge", "Violet frill", "Pom-poms"], "Declare him a genius")
  tab.click("Next tide")
  visit(
    tab,
    "Post Office",
    ["Fire sponge", "Staghorn", "Vent stones"],
    "Promise to escort the mail",
  )
  tab.click("Dress for the ball")
}

pub fn go_to_the_vote(tab: BrowserTab) {
  tab.click("Make your entrance")
  for _ in 0..4 { tab.click("Next arrival") }
  tab.click("On to the vote")
}

// Plays up to the cloakroom, with a promise that Otto credits to the Admiral.
pub fn promise_and_do_chores(tab: BrowserTab) {
  pay_visits(tab, [
    ["Promise to escort the mail", "Fire sponge"],
    ["Sweep up the crumbs"],
    ["Rinse the brushes"],
    ["Turn the pages"],
    ["Roll the bandages"],
  ])
}
