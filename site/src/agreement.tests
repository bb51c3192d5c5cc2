// The rules are compiled separately for the page, and no claim says what a view draws. So this
// plays drawn seasons on the page, and compares each screen with what the tests' own build of the
// rules says.
import test_tabs { BrowserTab, css }
import ./playing { dress, go_to, labels }
import ./rules/calendar { Tide }
import ./rules/citizens { Identity, Neighbor, celebrities }
import ./rules/deeds { Deed, Place }
import ./rules/drawn { Twist, drawn_season, season_with }
import ./rules/errands { is_errand_done }
import ./rules/hearts { deeds_of, hearts, reputation, worth }
import ./rules/impressions { news }
import ./rules/memories { Memory, memories, recall }
import ./rules/originals { fate, left_with, pieces_owed, reclaimed_from }
import ./rules/pearls { pearls_earned }
import ./rules/plays { play }
import ./rules/promises { is_broken_promise }
import ./rules/season { Season }
import ./rules/visits { Visit }
import ./rules/votes { ending, votes, votes_for_you }
import ./rules/wardrobe { Outfit, Piece }
import ./rules/warnings { warnings }
import ./saves { open_season, pearls_opening }
import ./words/briefs { brief }
import ./words/endings { afterlife, fate_name, headline }
import ./words/names { capitalized, caption, listed, seeming, signed }
import ./words/script { script }

with test_tabs

test "every screen agrees with the rules, all through a season" {
  set_time_limit(300s)
  whole = season_with(each(Twist.all))
  tab = open_season(Season(whole.ball))
  check_timetable(tab, whole)
  var season = Season(whole.ball)
  for visit in whole.visits {
    go_to(tab, visit.deed.place.label)
    dress(tab, labels(visit.outfit))
    check_standings(tab, season, visit)
    check_originals(tab, season)
    for deed in visit.deed.place.deeds() { check_card(tab, season, visit.outfit, deed) }

    tab.click(script(visit.deed).offer)
    season.visit(visit.outfit, visit.deed)
    check_story(tab, season, visit)
    tab.click(css(".onward button"))
  }

  outfit = whole.ball_outfit else panic("a drawn season has a ball")
  dress(tab, labels(outfit))
  check_cloakroom(tab, season, whole)
  check_originals(tab, whole)
  tab.click("Make your entrance")
  for celebrity in celebrities {
    check_arrival(tab, whole, celebrity, outfit)
    tab.click(css(".onward button"))
  }

  check_verdict(tab, whole)
  check_winnings(tab, whole)
  tab.click("Gossip")
  expect tab.texts(css("tbody td")) == memories(whole).flat_map(it => gossip_row(whole, it))
  check_strike(tab, whole)
}

test "the ball on the page agrees with the rules, whatever the season" {
  set_time_limit(120s)
  played = drawn_season(each(0..12))
  tab = open_season(played)
  for celebrity in celebrities {
    expect tab.count(css(".remark:not(.realization)")) == left_with(played, celebrity).size
    expect tab.count(css(".realization")) == reclaimed_from(played, celebrity).size
    tab.click(css(".onward button"))
  }

  expect tab.texts(css(".score")) == Neighbor.all.map(it => "{signed(hearts(played, :you, it))} ♥")
}

// Strikes out the earliest visit that can go, and compares with a season that never had it.
fn check_strike(tab: BrowserTab, whole: Season) {
  expect tab.texts(css(".visits li:has(:disabled) b"))
    == whole.visits
      .filter(it => not whole.relying_on(it.tide).is_empty())
      .map(it => "{script(it.deed).offer}")

  struck =
    whole.visits.first_where(it => whole.relying_on(it.tide).is_empty()) else panic("the last can")
  tab.click("Strike out tide {Int(struck.tide) + 1}: {script(struck.deed).offer}")
  others = whole.visits.filter(it => it != struck).map(it => (it.outfit, it.deed))
  rest = play(others, ball: whole.ball)
  check_standings(tab, rest, Visit { ..struck, tide: :fifth })
  check_originals(tab, rest)
  tab.click("Gossip")
  expect tab.texts(css("tbody td")) == memories(rest).flat_map(it => gossip_row(rest, it))
}

fn check_timetable(tab: BrowserTab, season: Season) {
  ball = season.ball
  entries =
    Tide.all.map(it => "{it.label}: {ball.caller(it).label} calls at the {ball.calls_at(it).label}")
  expect tab.texts(css(".tides .sr-only")) == entries
  for tide in Tide.all {
    expect tab.count(css(".tides > :nth-child({Int(tide) + 1}) .tint-{ball.caller(tide).name}"))
      == 1
  }

  tab.click("How to play")
  expect tab.texts(css("dialog li")).filter(it => it.contains("calls at")) == entries
  tab.press("escape")
}

// In the cloakroom, this is given the season as the ball will leave it.
fn check_originals(tab: BrowserTab, season: Season) {
  expect tab.texts(css(".errand h3")) == ["Errand: {brief(season.ball).task}"]
  expect tab.texts(css(".originals li")) == celebrities.map(it => {
    owed = pieces_owed(season, it).map(piece => "the {piece.label.lower_ascii()}")
    debts = if owed.is_empty() { "" } else { " Owes {listed(owed)}" }
    "{caption(it)} {signed(reputation(season, it))} {fate_name(fate(season, it))}{debts}"
  })
}

fn check_standings(tab: BrowserTab, season: Season, visit: Visit) {
  witnesses = visit.deed.place.witnesses()
  expect tab.texts(css(".thought text"))
    == witnesses.map(it => "{caption(it.recognize(visit.outfit))}")
  expect tab.texts(css(".standing"))
    == Place.all.map(it => "{it.host.label} {signed(hearts(season, :you, it.host))}")
  expect tab.texts(css("[role=tab]:has(.vote) .place-name"))
    == Place.all.filter(it => votes_for_you(season, it.host)).map(it => "{it.label}")
  expect tab.has_text(css(".goal"), "Votes so far: {votes(season)}.")
  expect tab.has_text(css(".outlook"), "is about to walk in")
    == (season.ball.calls_at(visit.tide) == visit.deed.place)
  expect tab.texts(
    css("[role=tab]:has(.expected .tint-{season.ball.caller(visit.tide).name}) .place-name")
  ) == ["{season.ball.calls_at(visit.tide).label}"]
  for witness in witnesses {
    check_opinions(tab, season, witness)
    closest = seeming(witness.recognize(visit.outfit))
    expect tab.count(css("[aria-label=\"To {witness.label}, you are closest to {closest}\"]")) == 1
  }

  for piece in Piece.all {
    expect tab.is_disabled(piece.label) == not season.owns(piece)
  }
}

fn check_opinions(tab: BrowserTab, season: Season, neighbor: Neighbor) {
  expect tab.texts(css("[data-of={neighbor.name}] li")) == neighbor.acquaintances()
    .map(it => "{capitalized(it.label)} {signed(hearts(season, it, neighbor))}")
}

// What a card should say is found by doing its deed, in a copy of the season.
fn check_card(tab: BrowserTab, season: Season, outfit: Outfit, deed: Deed) {
  card = "[data-deed={deed.name}]"
  visit = Visit { tide: season.tide() else panic("it's time for the ball"), outfit, deed }
  expect tab.count(css("{card} .warning")) == warnings(season, visit).size

  var next = copy season
  next.visit(outfit, deed) catch _ {
    expect tab.is_disabled(css(card)) and tab.count(css("{card} :is(.payee, .ends-at)")) == 0
    return
  }

  foreseen = deed.place.witnesses().map(it => recall(next, season.visits.size, it))
  expect not tab.is_disabled(css(card))
  expect tab.texts(css("{card} .forecast")) == foreseen.map(forecast)
  expect tab.count(css("{card} .yours")) == foreseen.count(it => it.credited_to() == :you)
  expect tab.texts(css("{card} .ends-at")) == foreseen
    .filter(it => it.evidence is not none)
    .map(it => "{it.witness.label} ends at {signed(hearts(next, :you, it.witness))}")
}

fn forecast(memory: Memory) -> Text {
  gift = "{memory.witness.label} {signed(memory.deed.hearts_from(memory.witness))}"
  if memory.evidence is not none { return "{gift} to you Found out!" }
  if memory.taken_for == :you { "{gift} to you" } else { "{gift} to {caption(memory.taken_for)}" }
}

fn check_story(tab: BrowserTab, season: Season, visit: Visit) {
  fresh = visit.deed.place.witnesses().map(it => recall(season, season.visits.size - 1, it))
  found_out = fresh.filter(it => it.evidence is not none)
  expect tab.texts(css(".impression h3")) == fresh.map(conclusion)
  expect tab.texts(css(".undeceived h3")) == found_out.map(conclusion)
  expect tab.texts(css(".thought:has(.stamp) .ribbon-text"))
    == found_out.map(it => "{caption(it.taken_for)}")
  expect tab.count(css(".stamp")) == found_out.size
  expect tab.texts(css(".twist")) == mishaps(season, visit)
  expect (tab.count(css(".caller")) == 1) == (season.ball.calls_at(visit.tide) == visit.deed.place)
  expect (tab.count(css(".loose")) > 0) == (visit.loose_slot() is not none)

  for witness in visit.deed.place.witnesses() {
    expect tab.texts(css("[aria-label={witness.label}] li"))
      == news(season, visit, witness).map(it => {
        "{capitalized(it.credited_to().label)} {script(it.deed).gossip}. {signed(worth(season, it))}"
      })
  }
}

fn mishaps(season: Season, visit: Visit) -> List<Text> {
  var told = List<Text>()
  for piece in visit.outfit.pieces().filter(it => visit.deed.shakes == it.slot) {
    told.push("Off with the {piece.label.lower_ascii()}! You scramble back into costume.")
  }

  if season.ball.calls_at(visit.tide) == visit.deed.place {
    told.push("Just then, {season.ball.caller(visit.tide).label} walks in. The real one.")
  }

  told
}

fn conclusion(memory: Memory) -> Text {
  (witness, celebrity) = (memory.witness.label, memory.taken_for.label)
  if memory.taken_for == :you { return "{witness} knew that it was you." }
  match memory.evidence {
    none => "{witness} is sure that it was {celebrity}."
    some(:slip(_, _)) => "{witness} saw {celebrity} come apart. It was you all along!"
    some(_) => "{witness} saw two of {celebrity}. One was you all along!"
  }
}

// The cloakroom shows what's believed so far, and the votes as they'll be after the entrance.
fn check_cloakroom(tab: BrowserTab, before: Season, after: Season) {
  tally = Neighbor.all.map(it => "{it.label} {signed(hearts(after, :you, it))}")
  expect tab.texts(css(".tally")) == tally
  expect tab.texts(css(".won .tally"))
    == Neighbor.all.filter(it => votes_for_you(after, it)).map(it => tally[Int(it)])
  expect tab.has_text(css(".entrance"), "{votes(after).with_noun("vote", "votes")} in this outfit.")
  expect tab.texts(css(".judgment")) == [judgment(after)]

  for neighbor in Neighbor.all {
    expect tab.texts(css("[data-of={neighbor.name}] li")) == neighbor.acquaintances()
      .map(it => "{capitalized(it.label)} {signed(figure(before, after, it, neighbor))}")
    broken = deeds_of(after, :you, neighbor).filter(it => is_broken_promise(after, it))
    expect tab.texts(css("[aria-label={neighbor.label}] .broken"))
      == broken.map(it => "Broken promise: no {promised(it)}")
  }
}

// What someone had before the entrance, with each promise that it breaks turned against the crab.
fn figure(before: Season, after: Season, identity: Identity, neighbor: Neighbor) -> Int {
  deeds_of(before, identity, neighbor).sum(memory => {
    felt = memory.deed.hearts_from(neighbor)
    if is_broken_promise(after, recall(after, Int(memory.tide), neighbor)) { -felt } else { felt }
  })
}

fn promised(memory: Memory) -> Text {
  :promise(owed) = memory.deed.kind else panic("it isn't a promise")
  owed.label.lower_ascii()
}

fn check_arrival(tab: BrowserTab, season: Season, celebrity: Identity, outfit: Outfit) {
  expect tab.texts(css("h2")) == ["Enter {celebrity.label}"]
  check_remarks(tab, season, celebrity)
  expect tab.texts(css(".realization .about")) == reclaimed_from(season, celebrity)
    .map(it => "{it.witness.label} moves it to you {signed(worth(season, it))}")
  owed = pieces_owed(season, celebrity).map(piece => "the {piece.label.lower_ascii()}")
  sentence =
    "A promise is a promise. {capitalized(celebrity.label)} is made to wear {listed(owed)}."
  expect tab.texts(css(".owed")) == if owed.is_empty() { List<Text>() } else { [sentence] }

  for piece in Piece.all {
    is_worn = tab.count(css(".original [data-piece={piece.name}]")) > 0
    expect is_worn == pieces_owed(season, celebrity).has(piece)
  }

  expect tab.texts(css(".fate")) == ["{afterlife(celebrity, fate(season, celebrity))}"]

  believers = Neighbor.all.filter(it => not deeds_of(season, celebrity, it).is_empty())
  expect tab.texts(css(".feeling text"))
    == believers.map(it => "{signed(hearts(season, celebrity, it))} ♥")
  expect tab.texts(css("[aria-label=\"Hearts for {celebrity.label}\"] li"))
    == believers.map(it => "{it.label} {signed(hearts(season, celebrity, it))}")
  expect tab.count(css(".stamp")) == Neighbor.all.count(it => it.recognize(outfit) == celebrity)
}

fn check_remarks(tab: BrowserTab, season: Season, identity: Identity) {
  believed = left_with(season, identity)
  expect tab.texts(css(".remark:not(.realization) .about")) == believed.map(it => {
    "{it.witness.label}, to the one who {script(it.deed).gossip} {signed(worth(season, it))}"
  })

  expect tab.texts(css(".remark .broken"))
    == believed
      .filter(it => is_broken_promise(season, it))
      .map(it => "But you came without the {promised(it)}.")
}

fn check_verdict(tab: BrowserTab, season: Season) {
  expect tab.texts(css("h2")) == ["{headline(ending(season))}"]
  expect tab.texts(css(".count")) == ["{votes(season)} of 6 voted for you, and you needed 4."]
  expect (tab.count(css(".granted")) == 1) == (ending(season) != :turned_away)
  expect tab.texts(css(".word")) == Neighbor.all.map(it => ballot(votes_for_you(season, it)))
  expect tab.texts(css(".score")) == Neighbor.all.map(it => "{signed(hearts(season, :you, it))} ♥")
  expect tab.texts(css(".epilogue p"))
    == celebrities.map(it => "{afterlife(it, fate(season, it))} {signed(reputation(season, it))}")
  check_spoken_ballots(tab)
  check_remarks(tab, season, :you)
}

fn judgment(season: Season) -> Text {
  if is_errand_done(season) { "Errand done" } else { "Errand not done" }
}

fn check_winnings(tab: BrowserTab, season: Season) {
  (words, earned) = (brief(season.ball), pearls_earned(season))
  expect tab.texts(css(".winnings h3"))[0] == judgment(season)
  expect tab.texts(css(".upshot"))
    == ["{if is_errand_done(season) { words.done } else { words.not_done }}"]
  expect tab.texts(css(".winnings li")) == earned.map(it => "{it.prize.label}")
  expect tab.texts(css(".total"))
    == ["You have {pearls_opening(season.ball).size + earned.size} of 15 pearls."]
}

// A screen reader is told each ballot that's in the picture, once and in the same order.
fn check_spoken_ballots(tab: BrowserTab) {
  names = tab.texts(css(".name-tag"))
  (words, scores) = (tab.texts(css(".word")), tab.texts(css(".score")))
  ballots = "[aria-label=Ballots] li:not([role=img] *, [aria-hidden=true], [aria-hidden=true] *)"
  expect tab.texts(css(ballots)).map(it => "{it} ♥")
    == List.filled_by(6, i => "{names[i]} {words[i]} {scores[i]}")
  expect tab.count(css("{ballots} [role=img][aria-label*=heart]")) == 6
}

fn ballot(is_aye: Bool) -> Text {
  if is_aye { "Aye" } else { "Nay" }
}

fn gossip_row(season: Season, memory: Memory) -> List<Text> {
  credit = match memory.evidence {
    none => capitalized(memory.taken_for.label)
    some(:slip(tide, piece)) =>
      "You, since the {piece.label.lower_ascii()} slipped on tide {Int(tide) + 1}"
    some(:double(tide)) => "You, since seeing two on tide {Int(tide) + 1}"
    some(:double_at_ball) => "You, since seeing two at the ball"
  }

  [
    capitalized(script(memory.deed).gossip),
    "{Int(memory.tide) + 1}",
    memory.witness.label,
    capitalized(memory.taken_for.label),
    credit,
    signed(worth(season, memory)),
  ]
}
