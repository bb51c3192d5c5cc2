import test_tabs { BrowserTab, css }
import ../playing { dress, go_to_the_vote, open_game }
import ../rules/plays { errand_visits, reef_pair }
import ../rules/progress { Save }
import ../saves { open_saved, open_season }

with test_tabs

test "Seasons lists all five, and says what opens each" {
  tab = open_game()
  tab.click("Seasons")
  expect tab.texts(css(".pearl-total")) == ["0 of 15 pearls"]
  expect tab.texts(css(".season h3"))
    == ["Reef Ball In play", "Scandal Ball", "Treasury Ball", "Bare Ball", "Costume Ball"]
  expect tab.texts(css(".season .task")) == [
    "Errand: Leave the Admiral disgraced.",
    "Errand: Leave at least three originals disgraced.",
    "Errand: Leave the Taxman adored, with a reputation of at least +5.",
    "Errand: Enter the ball wearing nothing, and leave the Duchess talked about.",
    "Errand: Have the Admiral made to wear the pom-poms.",
  ]
  expect tab.texts(css(".callers li")).chunks(5).map(it => it.join(", ")) == [
    "Admiral at Bakery, Bishop at Bandstand, Taxman at Post Office, Diva at Clinic, Duchess at Studio",
    "Bishop at Tavern, Diva at Studio, Taxman at Clinic, Duchess at Bandstand, Admiral at Post Office",
    "Duchess at Clinic, Taxman at Tavern, Admiral at Studio, Bishop at Bakery, Diva at Bandstand",
    "Taxman at Studio, Duchess at Bandstand, Bishop at Bakery, Admiral at Post Office, Diva at Clinic",
    "Diva at Post Office, Admiral at Tavern, Duchess at Bakery, Taxman at Studio, Bishop at Bandstand",
  ]
  expect tab.texts(css(".season button")) == ["Start the Reef Ball"]
  expect tab.texts(css(".shut")) == [
    "Opens once the Reef Ball has 2 pearls.",
    "Opens once the Scandal Ball has 2 pearls.",
    "Opens once the Treasury Ball has 2 pearls.",
    "Opens once the Bare Ball has 2 pearls.",
  ]
}

test "a screen reader is told which pearls are won" {
  tab = open_saved(Save { pearls: reef_pair })
  tab.click("Seasons")
  expect tab.texts(css(".season .pearls li"))[..4]
    == ["Invited won", "Errand won", "Honor not won", "Invited not won"]
}

fn expect_start_of(tab: BrowserTab, ball: Ball) {
  expect tab.count(css("dialog")) == 0 and tab.is_focused(css("h2"))
  expect tab.texts(css(".season-name")) == ["The {ball.label}"] and tab.is_visible("Tide 1 of 5")
  expect tab.count(css(".crab [data-piece]")) == 0 and tab.count(css(".locked")) == 6
  expect tab.is_disabled("Turn back")
}

test "with no visit to lose, the keyboard starts a season without being asked" {
  tab = open_saved(Save { pearls: reef_pair })
  dress(tab, ["Fire sponge"])
  tab.press_in("Seasons", "enter")
  for key in ["tab", "tab", "enter"] { tab.press(key) }
  expect_start_of(tab, :scandal)
}

test "choosing a season asks first if there's a visit, and declining changes nothing" {
  ball = each(Ball.reef, Ball.scandal)
  tab = open_season(errand_visits(:scandal))
  dress(tab, ["Sugar kelp"])
  tab.click("Seasons")
  before = tab.screen()
  tab.click("Start the {ball.label}")
  expect tab.is_visible("Start a new season?")
  if each(false, true) { tab.press("escape") } else { tab.click("Cancel") }
  expect tab.screen() == before

  tab.click("Start the {ball.label}")
  tab.click("New season")
  expect_start_of(tab, ball)
}

test "the vote offers the next season only once it's open" {
  tab = open_season(errand_visits(:scandal))
  dress(tab, ["Staghorn"])
  go_to_the_vote(tab)
  expect not tab.is_visible("Next season")

  tab.click("Try another outfit")
  dress(tab, [])
  go_to_the_vote(tab)
  tab.click("Next season")
  tab.click("New season")
  expect_start_of(tab, :treasury)
}

test "Start over and Play again restart the same season" {
  tab = open_season(errand_visits(:bare))
  go_to_the_vote(tab)
  tab.click(each("Start over", "Play again"))
  tab.click("New season")
  expect_start_of(tab, :bare)
}
