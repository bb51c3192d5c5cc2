// The rules are compiled separately for the page, and no claim says what a view draws. So this
// plays drawn seasons on the page, and compares each screen with what the tests' own build of the
// rules says.
import test_tabs { BrowserTab, css }
import ./playing { dress, go_to, open_game }
import ./rules/ball { hearts, votes, votes_for_you, worth }
import ./rules/citizens { Neighbor }
import ./rules/deeds { Deed, Place }
import ./rules/drawn { Twist, season_with }
import ./rules/impressions { news }
import ./rules/memories { Memory, recall }
import ./rules/season { Season }
import ./rules/visits { Visit }
import ./rules/wardrobe { Outfit, Piece }
import ./words/names { capitalized, caption, signed }
import ./words/script { script }

with test_tabs

test "every screen agrees with the rules, all through a season" {
  set_time_limit(120s)
  whole = season_with(each(Twist.all))
  tab = open_game()
  var season = Season()
  for visit in whole.visits {
    go_to(tab, visit.deed.place.label)
    change_into(tab, visit.outfit)
    check_standings(tab, season, visit)
    for deed in visit.deed.place.deeds() { check_card(tab, season, visit.outfit, deed) }

    tab.click(script(visit.deed).offer)
    season.visit(visit.outfit, visit.deed)
    check_story(tab, season, visit)
    tab.click(css(".onward button"))
  }
}

fn change_into(tab: BrowserTab, outfit: Outfit) {
  dress(tab, outfit.pieces().map(piece => "{piece.label}"))
}

fn check_standings(tab: BrowserTab, season: Season, visit: Visit) {
  witnesses = visit.deed.place.witnesses()
  expect tab.texts(css(".thought text"))
    == witnesses.map(it => "{caption(it.recognize(visit.outfit))}")
  expect tab.texts(css(".standing"))
    == Place.all.map(it => "{it.host.label} {signed(hearts(season, :you, it.host))}")
  expect tab.texts(css("[role=tab]:has(.vote) .place-name"))
    == Place.all.filter(it => votes_for_you(season, it.host)).map(it => "{it.label}")
  expect tab.has_text(css(".goal"), "Votes so far: {votes(season)}.")
  for witness in witnesses { check_opinions(tab, season, witness) }
  for piece in Piece.all {
    expect tab.is_disabled(piece.label) == not season.owns(piece)
  }
}

fn check_opinions(tab: BrowserTab, season: Season, neighbor: Neighbor) {
  expect tab.texts(css("[data-of={neighbor.name}] li")) == neighbor.acquaintances()
    .map(it => "{capitalized(it.label)} {signed(hearts(season, it, neighbor))}")
}

// What a card should say is found by doing its deed, in a copy of the season.
fn check_card(tab: BrowserTab, season: Season, outfit: Outfit, deed: Deed) {
  card = "[data-deed={deed.name}]"
  var next = copy season
  next.visit(outfit, deed) catch _ {
    expect tab.is_disabled(css(card)) and tab.count(css("{card} .payee")) == 0
    return
  }

  foreseen = deed.place.witnesses().map(it => recall(next, season.visits.size, it))
  expect not tab.is_disabled(css(card))
  expect tab.texts(css("{card} .forecast")) == foreseen.map(forecast)
  expect tab.count(css("{card} .yours")) == foreseen.count(it => it.credited_to() == :you)
}

fn forecast(memory: Memory) -> Text {
  gift = "{memory.witness.label} {signed(memory.deed.hearts_from(memory.witness))}"
  if memory.evidence is not none { return "{gift} to you Found out!" }
  if memory.taken_for == :you { "{gift} to you" } else { "{gift} to {caption(memory.taken_for)}" }
}

fn check_story(tab: BrowserTab, season: Season, visit: Visit) {
  fresh = visit.deed.place.witnesses().map(it => recall(season, season.visits.size - 1, it))
  found_out = fresh.filter(it => it.evidence is not none)
  expect tab.texts(css(".impression h3")) == fresh.map(conclusion)
  expect tab.texts(css(".undeceived h3")) == found_out.map(conclusion)
  expect tab.count(css(".stamp")) == found_out.size
  expect (tab.count(css(".caller")) == 1) == (visit.tide.calls_at == visit.deed.place)
  expect (tab.count(css(".loose")) > 0) == (visit.loose_slot() is not none)

  for witness in visit.deed.place.witnesses() {
    expect tab.texts(css("[aria-label={witness.label}] li"))
      == news(season, visit, witness).map(it => {
        "{capitalized(it.credited_to().label)} {script(it.deed).gossip}. {signed(worth(season, it))}"
      })
  }
}

fn conclusion(memory: Memory) -> Text {
  (witness, seeming) = (memory.witness.label, memory.taken_for.label)
  if memory.taken_for == :you { return "{witness} knew that it was you." }
  match memory.evidence {
    none => "{witness} is sure that it was {seeming}."
    some(:slip(_, _)) => "{witness} saw {seeming} come apart. It was you all along!"
    some(_) => "{witness} saw two of {seeming}. One was you all along!"
  }
}
