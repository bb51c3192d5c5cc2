import test_tabs { BrowserTab, css }
import ../playing {
  admiral_and_diva, dress, go_to_the_vote, open_game, play_perfect_moves, spend_tide, visit,
}
import ../rules/calendar { Ball }
import ../rules/plays { errand_visits }
import ../saves { open_season }

with test_tabs

test "six votes make the crab the guest of honor, and then it can play again" {
  tab = open_game()
  play_perfect_moves(tab)
  go_to_the_vote(tab)
  expect tab.texts(css("h2")) == ["Guest of honor"]
  expect tab.texts(css(".count")) == ["6 of 6 voted for you, and you needed 4."]

  tab.click("Play again")
  tab.click("New season")
  expect tab.is_checked("Bare head") and not tab.is_disabled("Sweep up the crumbs")
}

test "a broken promise costs the crab, who can then try another outfit" {
  tab = open_game()
  play_perfect_moves(tab)
  dress(tab, ["Tube sponge", "Sea mint"])
  go_to_the_vote(tab)

  // Otto sees two Admirals, Shelley two Bishops and Finn two Divas, of whom he knows nothing.
  expect tab.texts(css("h2")) == ["Not on the list"]
  expect tab.texts(css(".word")) == ["Aye", "Nay", "Nay", "Aye", "Nay", "Aye"]
  expect tab.texts(css(".score")) == ["+2 ♥", "−2 ♥", "0 ♥", "+2 ♥", "0 ♥", "+2 ♥"]
  expect tab.texts(css(".remark:has(.broken) .about"))
    == ["Otto, to the one who promised to escort the mail −2"]

  tab.click("Try another outfit")
  expect tab.is_checked("Tube sponge")
  dress(tab, [])
  go_to_the_vote(tab)
  expect tab.texts(css("h2")) == ["You are invited"]
  expect tab.count(css(".remark")) == 4 and tab.count(css(".broken")) == 0
}

test "a crab who is never found out has done nothing, as far as anyone knows" {
  tab = open_game()
  for (place, deed) in [
    ("Tavern", "Wash the glasses"),
    ("Studio", "Rinse the brushes"),
    ("Bakery", "Sweep up the crumbs"),
    ("Studio", "Pose for a heroic portrait"),
    ("Bakery", "Order the queue into line"),
  ] {
    visit(tab, place, admiral_and_diva, deed)
    tab.click(css(".onward button"))
  }

  dress(tab, [])
  go_to_the_vote(tab)
  expect tab.texts(css(".count")) == ["0 of 6 voted for you, and you needed 4."]
  expect tab.is_visible("Nothing. As far as anyone knows, you have never done a thing.")
}

fn open_with_three_votes() -> BrowserTab {
  tab = open_game()
  spend_tide(tab, "Clinic", ["Violet frill"], "Promise to lead the keep-fit")
  spend_tide(tab, "Bandstand", ["Staghorn"], "Promise to sing at the ball")
  spend_tide(tab, "Studio", ["Violet frill"], "Declare him a genius")
  spend_tide(tab, "Post Office", [], "Lick the stamps")
  spend_tide(tab, "Tavern", [], "Wash the glasses")
  dress(tab, ["Violet frill", "Pom-poms"])
  go_to_the_vote(tab)
  tab
}

test "a screen reader is told who voted which way" {
  tab = open_with_three_votes()
  expect tab.texts(css("[aria-label=Ballots] li")) == [
    "Polly Aye +2", "Otto Nay +1", "Maureen Nay +1", "Pablo Aye +2", "Shelley Nay −1",
    "Finn Aye +4",
  ]
}

test "a crab who is turned away is dismayed, with no dance and no confetti" {
  tab = open_with_three_votes()
  expect tab.texts(css(".count")) == ["3 of 6 voted for you, and you needed 4."]
  expect tab.count(css(".stage .frown")) == 1 and tab.count(css(".stage .smile")) == 0
  expect tab.count(css(".dancing")) == 0 and tab.count(css(".confetti")) == 0
}

test "a crab with four, five or six votes smiles, and dances in confetti" {
  outfits: List<(List<Text>, Int)> = [
    ([], 4),
    (["Fire sponge", "Staghorn"], 5),
    (["Fire sponge", "Staghorn", "Vent stones"], 6),
  ]

  (pieces, ayes) = each(outfits)
  tab = open_game()
  play_perfect_moves(tab)
  dress(tab, pieces)
  go_to_the_vote(tab)
  expect tab.texts(css(".count")) == ["{ayes} of 6 voted for you, and you needed 4."]
  expect tab.count(css(".stage .frown")) == 0 and tab.count(css(".stage .smile")) == 1
  expect tab.count(css(".dancing .crab")) == 1 and tab.count(css(".confetti")) > 0
}

test "Play again asks first, and declining changes nothing" {
  tab = open_with_three_votes()
  vote = tab.screen()
  tab.click("Play again")
  expect tab.is_visible("Start a new season?")
  if each(false, true) { tab.press("escape") } else { tab.click("Cancel") }
  expect tab.screen() == vote
  tab.reload()
  expect tab.screen() == vote

  tab.click("Play again")
  tab.click("New season")
  expect tab.is_visible("Tide 1 of 5") and tab.is_disabled("Turn back")
  expect tab.is_focused(css("h2"))
}

test "each season's invitation has words of its own, and only the Reef Ball's is the first" {
  invitations: List<(Ball, List<Text>, Text)> = [
    (:reef, [], "the first thing that you have ever been given under your own name"),
    (:scandal, [], "The Crab, allegedly"),
    (:treasury, ["Tube sponge", "Violet frill"], "in triplicate"),
    (:bare, [], "The card is blank"),
    (:costume, ["Sand dollars"], "Come as anyone"),
  ]

  (ball, pieces, words) = each(invitations)
  tab = open_season(errand_visits(ball))
  dress(tab, pieces)
  go_to_the_vote(tab)
  expect tab.texts(css("h2")) == ["You are invited"] and tab.has_text(css(".invitation"), words)
  expect tab.has_text(css(".invitation"), "first thing") == (ball == :reef)
}

test "the vote says how the errand went, and names the pearls that this play earns" {
  tab = open_season(errand_visits(:reef))
  go_to_the_vote(tab)
  expect tab.texts(css(".winnings h3")) == ["Errand done", "This play earns"]
  expect tab.has_text(css(".upshot"), "fruit basket")
  expect tab.texts(css(".winnings li")) == ["Invited", "Errand"]
  expect tab.texts(css(".total")) == ["You have 2 of 15 pearls."]

  tab.click("Try another outfit")
  dress(tab, ["Fire sponge"])
  go_to_the_vote(tab)
  expect tab.texts(css(".winnings h3")) == ["Errand not done", "This play earns no pearl"]
  expect tab.has_text(css(".upshot"), "still has the floor")
  expect tab.count(css(".winnings li")) == 0
  expect tab.texts(css(".total")) == ["You have 2 of 15 pearls."]
}

test "a crab who is turned away is told that the errand was done, but earns nothing" {
  tab = open_season(errand_visits(:treasury))
  go_to_the_vote(tab)
  expect tab.is_visible("The Treasury Ball") and tab.has_text(css(".upshot"), "she always knew")
  expect tab.texts(css(".winnings h3")) == ["Errand done", "This play earns no pearl"]
}
