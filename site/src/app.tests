import test_tabs { BrowserTab, css, open_tab }
import ./playing {
  admiral_and_diva, arrival_buttons, dress, go_to_the_vote, open_game, play_perfect_moves,
  see_the_arrivals, visit,
}
import ./rules/plays { errand_visits, every_pearl }
import ./rules/progress { Save }
import ./saves { open_saved }

with test_tabs

test "the first visit plays just as README.md shows it" {
  tab = open_game()
  expect tab.texts(css("[aria-selected=true] .place-name")) == ["Bakery"]
  for piece in admiral_and_diva { tab.click(piece) }
  expect tab.texts(css(".name-tag")) == ["Polly · color", "Otto · outline"]
  expect tab.texts(css(".thought text")) == ["Admiral", "Diva"]
  expect tab.texts(css("[data-deed=order_queue] .forecast"))
    == ["Polly +2 to you Found out!", "Otto −2 to Diva"]

  tab.click("Order the queue into line")
  expect tab.is_visible("Just then, the Admiral walks in. The real one.")
  expect tab.is_visible("Polly saw two of the Admiral. One was you all along!")
  expect tab.is_visible("Otto is sure that it was the Diva.")

  tab.click("Next tide")
  expect tab.has_text(css(".goal"), "Votes so far: 1.")
}

fn fits(tab: BrowserTab) -> Bool { not tab.overflows_horizontally(css("html")) }

test "every screen fits a phone, and opens at its top" {
  set_time_limit(240s)
  tab = open_tab("/")
  tab.resize(each(320, 360), 700)
  expect fits(tab)
  tab.click("Get dressed")
  expect fits(tab)

  visit(tab, "Bakery", admiral_and_diva, "Climb the wedding cake")
  expect fits(tab) and tab.bounding_box(css("h1")).y >= 0.0
  tab.click("Turn back")

  play_perfect_moves(tab)
  for button in ["Make your entrance"][..] + arrival_buttons {
    expect fits(tab)
    tab.click(button)
  }

  expect fits(tab)
}

// A dialog and a pinned bar aren't part of the page's width.
fn fits_with(tab: BrowserTab, part: Str) -> Bool {
  box = tab.bounding_box(css(part))
  fits(tab)
    and box.x >= 0.0
    and box.x + box.width <= 320.0
    and not tab.overflows_horizontally(css(part))
}

test "the errand, the pearls, Seasons and the last word fit 320 pixels" {
  set_time_limit(240s)
  tab = open_saved(Save { season: errand_visits(:costume), pearls: Set.of(every_pearl) })
  tab.resize(320, 580)
  dress(tab, ["Sand dollars"])
  expect fits_with(tab, ".errand") and fits_with(tab, ".entrance")
  go_to_the_vote(tab)
  expect fits_with(tab, ".winnings") and fits_with(tab, ".finale")
  for button in ["Seasons", "How to play"] {
    tab.click(button)
    expect fits_with(tab, "dialog")
    tab.press("escape")
  }

  tab.click("Seasons")
  tab.click("Start the Treasury Ball")
  tab.click("New season")
  expect fits_with(tab, ".reminder") and tab.is_focused(css("h2"))
  expect tab.bounding_box(css("h1")).y >= 0.0
}

test "a double click on Get dressed doesn't do the deed that appears beneath it" {
  set_time_limit(120s)
  tab = open_tab("/")
  tab.resize(1280, 800)
  button = tab.bounding_box("Get dressed")
  tab.double_click("Get dressed")
  expect tab.is_disabled("Turn back")

  card = tab.bounding_box("Sweep up the crumbs")
  expect card.x < 640.0 < card.x + card.width and card.y < button.y + button.height / 2.0
}

test "a visit can be made from the keyboard" {
  tab = open_game()
  tab.press_in(css("[role=tab][aria-selected=true]"), "right")
  tab.press_in("Fire sponge", "space")
  tab.press_in("Promise to escort the mail", "enter")
  expect tab.is_focused(css("h2")) and tab.texts(css("h2")) == ["Promise to escort the mail"]
}

// Plays a season, and stops to look at one screen of each kind as it opens.
fn on_each_screen(tab: BrowserTab, look: fn()) {
  look()
  tab.click("Sweep up the crumbs")
  look()
  tab.click("Turn back")
  play_perfect_moves(tab)
  look()
  tab.click("Make your entrance")
  look()
  see_the_arrivals(tab)
  look()
}

test "every screen opens with the focus on its heading, ahead of all its controls" {
  tab = open_game()
  on_each_screen(tab, () => {
    expect tab.is_focused(css("h2"))
    tab.press("shift+tab")
    expect tab.count(css(".top-bar :focus")) == 1
  })
}

// Presses a key until the focus leaves the screen's controls. A panel can be taller than the
// window.
fn expect_focus_in_view(tab: BrowserTab, key: Str) {
  loop {
    tab.press(key)
    if tab.count(css("main :focus:not(.top-bar *)")) == 0 { return }
    if tab.count(css("[role=tabpanel]:focus")) == 1 { continue }
    control = tab.bounding_box(css(":focus"))
    for pinned in [css(".mirror"), css(".onward:not(:focus-within)")] {
      expect tab.count(pinned) == 0 or not tab.bounding_box(pinned).overlaps(control)
    }
  }
}

test "in a narrow window, nothing that's pinned covers the control that has the focus" {
  set_time_limit(240s)
  tab = open_game()
  tab.resize(each(320, 640), 580)
  on_each_screen(tab, () => {
    expect_focus_in_view(tab, "tab")
    tab.focus("Gossip")
    while tab.count(css("main :focus:not(.top-bar *)")) == 0 { tab.press("shift+tab") }
    expect_focus_in_view(tab, "shift+tab")
  })
}

test "clicking and reloading at random never breaks the page" {
  set_time_limit(120s)
  tab = open_game()
  if each(false, true) { play_perfect_moves(tab) }
  tab.run_random_steps(40)
}
