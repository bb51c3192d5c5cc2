import test_tabs { css }
import ../playing { admiral_and_diva, open_game, pay_visits, visit }

with test_tabs

test "the gossip says who was perceived, who has the credit now, and why" {
  tab = open_game()
  tab.click("Gossip")
  expect tab.is_visible("Nobody has anything on you yet. Pay a visit.")
  tab.press("escape")

  visit(tab, "Bakery", admiral_and_diva, "Order the queue into line")
  tab.click("Next tide")
  visit(tab, "Bakery", ["Tube sponge"], "Bless the sourdough")
  tab.click("Gossip")
  expect tab.texts(css("tbody td")).chunks(6).map(row => row.join(" | ")) == [
    "Drilled the bakery queue | 1 | Polly | The Admiral | You, since seeing two on tide 1 | +2",
    "Drilled the bakery queue | 1 | Otto | The Diva | The Diva | −2",
    "Blessed the sourdough | 2 | Polly | The Bishop | You, since the tube sponge slipped on tide 2 | +2",
    "Blessed the sourdough | 2 | Otto | You | You | −1",
  ]
}

test "a heading sorts the gossip each way, and leaves the visits in the order that they were paid" {
  tab = open_game()
  pay_visits(tab, [["Climb the wedding cake"], ["Wash the glasses"]])
  tab.click("Gossip")
  rising: List<Text> = ["Polly −3", "Pablo 0", "Maureen +1", "Otto +2"]
  for expected in [rising, rising.reversed()] {
    tab.click(css("th button", text: "Hearts"))
    expect tab.texts(css("tbody td")).chunks(6).map(row => "{row[2]} {row[5]}") == expected
    expect tab.texts(css(".visits b")) == ["Climb the wedding cake", "Wash the glasses"]
  }
}
