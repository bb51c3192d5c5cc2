import test_tabs { BrowserTab, css }
import ../playing { strike }
import ../rules/cloakroom { rehearse }
import ../rules/plays { bare, errand_visits, perfect_moves, play }
import ../rules/progress { Save }
import ../saves { open_saved, open_season }

with test_tabs

test "Gossip lists each visit with its tide, deed and outfit, and has no list without one" {
  tab = open_season(play(perfect_moves[..2] + [(bare, :wash_glasses)]))
  tab.click("Gossip")
  expect tab.is_visible("Your visits")
    and tab.texts(css(".visits li")) == [
      "Tide 1 Order the queue into line Fire sponge, violet frill and vent stones Strike out",
      "Tide 2 Lend her the cathedral bells Fire sponge, kelp cloak and sea mint Strike out",
      "Tide 3 Wash the glasses Bare Strike out",
    ]

  tab.press("escape")
  for _ in 0..3 { tab.click("Turn back") }
  tab.click("Gossip")
  expect not tab.is_visible("Your visits") and tab.count(css(".visits")) == 0
}

// A game on each kind of screen that has Gossip, with the tide that's free after one strike.
fn every_screen() -> List<(Save, Int)> {
  (three, five) = (play(perfect_moves[..3]), play(perfect_moves))
  [
    (Save { season: three }, 3),
    (Save { season: three, is_reading: true }, 3),
    (Save { season: five, is_reading: true }, 5),
    (Save { season: five }, 5),
    (Save { season: rehearse(five, bare), arrivals_seen: 2 }, 5),
    (Save { season: rehearse(five, bare), arrivals_seen: 5 }, 5),
  ]
}

test "the keyboard can strike from any screen, and is left on the heading of the next tide" {
  set_time_limit(120s)
  (save, free_tide) = each(every_screen())
  tab = open_saved(save)
  tab.press_in("Gossip", "enter")
  for _ in 0..2 { tab.press("tab") }
  expect tab.name_of(css(":focus")) == "Strike out tide 2: Lend her the cathedral bells"

  tab.press("enter")
  expect tab.count(css("dialog")) == 0 and tab.is_visible("Tide {free_tide} of 5")
  expect tab.texts(css("[aria-selected=true] .place-name")) == ["Bandstand"]
  expect ["Fire sponge", "Kelp cloak", "Sea mint"].all(it => tab.is_checked(it))
  expect tab.is_focused(css("h2")) and not tab.is_disabled("Lend her the cathedral bells")
}

fn description(tab: BrowserTab, button: Str) -> List<Text> {
  tab.texts(css("#{tab.attribute(button, "aria-describedby") else panic("it has none")}"))
}

test "a blunder whose piece was worn later says which visits to strike out first" {
  tab = open_season(errand_visits(:treasury))
  cake = "Strike out tide 1: Climb the wedding cake"
  tab.click("Gossip")
  expect tab.is_disabled(cake) and tab.count(css(".visits button:disabled")) == 1
  expect description(tab, cake)
    == ["Bare You got the sugar kelp here, and wore it later. Strike out tides 3 and 4 first."]

  tab.click("Strike out tide 3: Abolish the tax on ink")
  tab.click("Gossip")
  expect tab.is_disabled(cake)
  expect description(tab, cake)
    == ["Bare You got the sugar kelp here, and wore it later. Strike out tide 3 first."]

  // The crab is left in the sugar kelp, which doesn't count until it pays a visit.
  tab.click("Strike out tide 3: Promise to conduct her wedding")
  expect tab.is_checked("Sugar kelp")
  strike(tab, 1, "Climb the wedding cake")
  expect tab.is_disabled("Sugar kelp") and tab.is_checked("Bare head")
  tab.reload()
  expect tab.is_visible("Tide 3 of 5")
}

test "the list fits 320 pixels" {
  set_time_limit(120s)
  tab = open_season(errand_visits(:costume))
  tab.resize(320, 580)
  tab.click("Gossip")
  frame = tab.bounding_box(css("dialog"))
  expect frame.x >= 0.0 and frame.x + frame.width <= 320.0
  expect not tab.overflows_horizontally(css("dialog"))
  expect not tab.overflows_horizontally(css(".visits"))
  expect tab.bounding_box(css(".visits")).y < tab.bounding_box(css("table")).y
}

test "a double click strikes out one visit, and does nothing to the screen beneath" {
  set_time_limit(120s)
  at = each(0..5)
  tab = open_season(play(perfect_moves))
  tab.resize(390, 800)
  tab.click("Gossip")
  tab.double_click(css(".visits li:nth-child({at + 1}) button"))
  expect tab.is_visible("Tide 5 of 5") and tab.count(css("dialog")) == 0
  expect tab.texts(css("[aria-selected=true] .place-name")) == ["{perfect_moves[at].1.place.label}"]
}
