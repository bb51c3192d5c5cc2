import test_tabs { BrowserTab, css }
import ../playing { admiral_and_diva, do_four_chores, dress, go_to, open_game, spend_tide, visit }
import ../rules/calendar { Ball }
import ../rules/deeds { Deed }
import ../rules/plays { errand_visits }
import ../rules/wardrobe { Piece }
import ../saves { open_season }

with test_tabs

test "the crab wears one piece in each slot, and the racks say what it does" {
  tab = open_game()
  for piece in ["Tube sponge", "Kelp cloak", "Fire sponge"] { tab.click(piece) }
  expect tab.count(css(".crab [data-piece=fire_sponge]")) == 1
  expect tab.count(css(".crab [data-piece]")) == 2
  expect tab.texts(css(".wearing")) == [
    "Fire sponge very red · spiky, very tall · smoky",
    "Kelp cloak green · very smooth, wide · very rank",
    "Nothing but shell",
  ]

  tab.click("Bare head")
  expect tab.count(css(".crab [data-piece=fire_sponge]")) == 0
  expect tab.is_disabled("Urchin")
}

test "the two neighbors in a room can take one costume for two celebrities" {
  tab = open_game()
  expect tab.texts(css(".thought text")) == ["Just you", "Just you"]
  for piece in ["Fire sponge", "Violet frill", "Vent stones"] { tab.click(piece) }
  expect tab.texts(css(".thought text")) == ["Admiral", "Diva"]

  go_to(tab, "Post Office")
  expect tab.texts(css(".name-tag")) == ["Otto · outline", "Maureen · smell"]
  expect tab.texts(css(".thought text")) == ["Diva", "Bishop"]
}

test "a chart shows where each piece moves the crab, and whose territory that is" {
  tab = open_game()
  for piece in ["Fire sponge", "Violet frill", "Vent stones"] { tab.click(piece) }

  // Polly's chart is of color. The crab goes two toward red, two toward blue and one more to red.
  expect tab.attribute(css(".charts > :first-child .trail"), "points") == "0,0 40,0 40,40 60,40"
  expect tab.attribute(css(".charts > :first-child .marker"), "cx") == "60"
  expect tab.attribute(css(".charts > :first-child .marker"), "cy") == "40"
  expect tab.count(css(`.charts > :first-child .tint-admiral[x="50"][y="30"]`)) == 1
  expect tab.count(css(`.charts > :first-child .tint-duchess[x="30"][y="30"]`)) == 1

  // Otto's is of outline, and has the Diva where Polly's has the Admiral.
  expect tab.attribute(css(".charts > :last-child .trail"), "points") == "0,0 20,-40 40,0 40,0"
  expect tab.count(css(`.charts > :last-child .tint-diva[x="30"][y="-10"]`)) == 1
}

test "a celebrity's deed opens only while the host takes the crab for them" {
  tab = open_game()
  expect tab.is_disabled("Order the queue into line") and not tab.is_disabled("Sweep up the crumbs")
  tab.click("Fire sponge")
  expect not tab.is_disabled("Order the queue into line") and tab.is_disabled("Bless the sourdough")
  expect tab.texts(css(".for"))
    == ["As the Admiral", "Needs the Duchess", "Needs the Bishop", "As anyone", "As anyone"]
}

test "a card says who will get each neighbor's hearts, once any evidence is in" {
  tab = open_game()
  expect tab.has_text(css(".outlook"), "Try something on")
  dress(tab, admiral_and_diva)
  expect tab.texts(css(".outlook")) == [
    "Polly will take you for the Admiral, and Otto will take you for the Diva. The real Admiral is about to walk in.",
  ]
  expect tab.texts(css("[data-deed=order_queue] .forecast"))
    == ["Polly +2 to you Found out!", "Otto −2 to Diva"]
  expect tab.texts(css("[data-deed=model_icing] .forecast")) == ["Polly +2", "Otto +2"]

  go_to(tab, "Studio")
  expect tab.texts(css("[data-deed=pose] .forecast"))
    == ["Pablo +3 to Admiral", "Shelley −2 to Diva"]
  expect not tab.has_text(css(".outlook"), "about to walk in")
}

test "a card that finds the crab out says where that neighbor's hearts will end" {
  tab = open_game()
  spend_tide(tab, "Post Office", ["Staghorn", "Sea mint"], "Read the postcards aloud")
  dress(tab, ["Staghorn", "Pom-poms"])
  expect tab.texts(css("[data-deed=sign_fan_mail] :is(.forecast, .ends-at)"))
    == ["Otto +2 to you Found out!", "Otto ends at −1", "Maureen −1 to you"]
  expect spoken(tab, :sign_fan_mail).join(" ").contains("Otto ends at −1")

  tab.click("Answer the fan mail")
  tab.click("Next tide")
  expect tab.texts(css(".standing"))[1] == "Otto −1" and tab.count(css(".ends-at")) == 0
}

test "the tabs and the charts show whose hearts are whose" {
  tab = open_game()
  visit(tab, "Bakery", admiral_and_diva, "Order the queue into line")
  tab.click("Next tide")
  expect tab.texts(css(".standing"))
    == ["Polly +2", "Otto 0", "Maureen 0", "Pablo 0", "Shelley 0", "Finn 0"]
  expect tab.count(css(".vote")) == 1 and tab.has_text(css(".goal"), "Votes so far: 1.")
  expect tab.texts(css("[data-of=otto] li"))
    == ["The Admiral 0", "The Diva −2", "The Taxman 0", "You 0"]
  expect tab.texts(css(".opinions .current")) == ["The Admiral 0", "The Diva −2"]
  expect tab.texts(css("[role=tab]:has(.expected) .place-name")) == ["Bandstand"]
}

test "the small print on the cards and the words around the charts are right" {
  tab = open_game()
  go_to(tab, "Tavern")
  expect tab.texts(css(".small-print")) == [
    "Shakes loose what’s on your claws",
    "Promise: wear the tube sponge at the ball",
    "Blunder: you keep the smoked wrack",
  ]

  // The words go top, bottom, left and right.
  expect tab.texts(css(".chart text"))
    == ["smoky", "minty", "rank", "sweet", "gold", "blue", "green", "red"]
}

test "each place's name and hearts stay inside its tab, at any width" {
  set_time_limit(120s)
  tab = open_game()

  // Maureen has the longest name, and her hearts now have a sign.
  visit(tab, "Tavern", [], "Buy a round, then leave")
  tab.click("Next tide")
  for width in 320..=1280 by 20 {
    // One pixel past a breakpoint is where a layout is tightest.
    tab.resize(width + 1, 700)
    labels = tab.bounding_boxes(css("[role=tab] > :has(.place-name)"))
    for i, frame in tab.bounding_boxes(css("[role=tab]")) {
      expect labels[i].x + labels[i].width <= frame.x + frame.width
    }
  }
}

test "the caller's badge covers no place's name, wherever they call and at any width" {
  set_time_limit(240s)

  // Between them, these have a caller at each of the six places.
  (ball, tide) = each(
    (Ball.costume, 0),
    (:costume, 1),
    (:costume, 2),
    (:costume, 3),
    (:costume, 4),
    (:treasury, 0),
  )
  var season = errand_visits(ball)
  while season.visits.size > tide { season.turn_back() }
  tab = open_season(season)
  for width in [320, 385, 390, 430, 641, 961, 1280] {
    tab.resize(width, 700)
    badge = tab.bounding_box(css(".expected"))
    expect badge.x >= 0.0
      and tab.bounding_boxes(css(".place-name")).all(it => not it.overlaps(badge))
  }
}

test "the keyboard has another way to all that a tooltip says" {
  tab = open_game()
  tips = Piece.all
      .filter(it => not it.is_starter)
      .map(it => tab.attribute(css(".locked:has([data-piece={it.name}])"), "data-tip"))
    + Tide.all.map(it => tab.attribute(css(".tides > :nth-child({Int(it) + 1})"), "data-tip"))

  // An owned piece is described once it's worn, and the caller's badge repeats the timetable. Any
  // new kind of tooltip needs an answer here.
  expect tab.count(css("[data-tip]:not(.tile:not(.locked), .expected, .opinions li)")) == tips.size

  tab.press_in("How to play", "enter")
  for tip in tips {
    expect tab.has_text(css("dialog"), tip else panic("it has no tooltip"))
  }

  expect tab.has_text(css("dialog"), "that neighbor’s hearts for each")
}

// What a screen reader says of a deed's card: its name, and then each part of its description.
fn spoken(tab: BrowserTab, deed: Deed) -> List<Text> {
  card = css("[data-deed={deed.name}]")
  ids = tab.attribute(card, "aria-describedby") else ""
  [tab.name_of(card)][..] + ids.split(' ').list().flat_map(id => tab.texts(css("#{id}")))
}

test "a screen reader is told whom a closed card needs" {
  expect spoken(open_game(), :model_icing).has("Needs the Duchess")
}

test "a screen reader is told all that's written on every card" {
  tab = open_game()
  visit(tab, "Bakery", admiral_and_diva, "Sweep up the crumbs")
  tab.click("Next tide")
  for deed in Deed.all {
    go_to(tab, deed.place.label)
    expect spoken(tab, deed).sorted() == tab.texts(css("[data-deed={deed.name}] > *")).sorted()
  }
}

fn warnings_on(tab: BrowserTab, deed: Deed) -> List<Text> {
  tab.texts(css("[data-deed={deed.name}] .warning"))
}

test "an open promise warns of a piece that isn't owned, and can be made all the same" {
  tab = open_game()
  expect tab.is_disabled("Promise to model her icing") and tab.count(css(".warning")) == 0
  dress(tab, ["Violet frill"])
  expect warnings_on(tab, :model_icing) == ["You don’t have it yet."]

  do_four_chores(tab)
  go_to(tab, "Bakery")
  dress(tab, ["Violet frill"])
  expect warnings_on(tab, :model_icing) == ["You can’t get it in time."]
  tab.click("Promise to model her icing")
  expect tab.texts(css("h2")) == ["Promise to model her icing"]
}

test "a promise has no warning on any tide after its piece is come by" {
  tab = open_game()
  for (place, deed) in [
    ("Bakery", "Climb the wedding cake"),
    ("Post Office", "Lick the stamps"),
    ("Studio", "Rinse the brushes"),
    ("Bandstand", "Turn the pages"),
  ] {
    spend_tide(tab, place, [], deed)
    go_to(tab, "Bakery")
    dress(tab, ["Violet frill"])
    expect tab.is_enabled("Promise to model her icing") and tab.count(css(".warning")) == 0
  }
}

fn open_with_two_warnings() -> BrowserTab {
  tab = open_game()
  spend_tide(tab, "Tavern", ["Violet frill"], "Promise to conduct her wedding")
  go_to(tab, "Bakery")
  tab
}

test "a clash comes second, a screen reader is told both warnings, and turning back clears one" {
  tab = open_with_two_warnings()
  both: List<Text> = ["You don’t have it yet.", "Clashes with the tube sponge, promised earlier."]
  expect warnings_on(tab, :model_icing) == both
  expect spoken(tab, :model_icing).join(" ").ends_with(both.join(" "))

  tab.click("Turn back")
  go_to(tab, "Bakery")
  expect warnings_on(tab, :model_icing) == ["You don’t have it yet."]
}

test "a promise clashes only with one for the same slot" {
  tab = open_game()
  spend_tide(tab, "Post Office", ["Fire sponge"], "Promise to escort the mail")
  go_to(tab, "Bandstand")
  dress(tab, ["Staghorn"])
  expect warnings_on(tab, :sing_aria) == ["Clashes with the staghorn, promised earlier."]

  go_to(tab, "Clinic")
  dress(tab, ["Violet frill"])
  expect tab.is_enabled("Promise to lead the keep-fit") and tab.count(css(".warning")) == 0
}

test "warnings stay inside their card, down to 320 pixels" {
  set_time_limit(120s)
  tab = open_with_two_warnings()

  // The cards are at their narrowest once a second column fits.
  for width in [320, 340, 1280] {
    tab.resize(width, 700)
    card = tab.bounding_box("Promise to model her icing")
    lines = tab.bounding_boxes(css(".warning"))
    expect lines.size == 2 and not tab.overflows_horizontally(css("html, .deed, .warning"))
    for line in lines {
      expect card.x <= line.x and line.x + line.width <= card.x + card.width
      expect line.y + line.height <= card.y + card.height
    }
  }
}

test "on a phone, the deeds are between the wardrobe and the charts" {
  set_time_limit(120s)
  tab = open_game()
  tab.resize(320, 700)
  wardrobe = tab.bounding_box(css(".wardrobe"))
  cards = tab.bounding_box(css(".cards"))
  expect wardrobe.y + wardrobe.height <= cards.y
  expect cards.y + cards.height <= tab.bounding_box(css(".charts")).y
}
