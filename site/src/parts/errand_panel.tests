import test_tabs { css }
import ../playing { dress, open_game, spend_tide }
import ../rules/plays { errand_visits }
import ../saves { open_season }

with test_tabs

test "while dressing, the player sees the errand and how the originals stand so far" {
  tab = open_game()
  expect tab.texts(css(".errand h3")) == ["Errand: Leave the Admiral disgraced."]
  expect tab.has_text(css(".errand"), "lobster pot")
  expect tab.texts(css(".reminder")) == ["Your errand: Leave the Admiral disgraced."]

  spend_tide(tab, "Post Office", ["Fire sponge"], "Promise to escort the mail")
  spend_tide(tab, "Bakery", ["Tube sponge"], "Climb the wedding cake")
  expect tab.texts(css(".originals li")) == [
    "Admiral +2 Adored Owes the staghorn",
    "Duchess 0 Untouched",
    "Bishop −3 Disgraced",
    "Diva 0 Untouched",
    "Taxman 0 Untouched",
  ]
  expect tab.count(css(".judgment")) == 0
}

test "the cloakroom shows how the originals and the errand would end in this outfit" {
  tab = open_season(errand_visits(:costume))
  dress(tab, ["Fire sponge", "Sand dollars"])
  expect tab.texts(css(".originals li:first-child .owes")) == ["Owes the staghorn"]
  expect tab.texts(css(".judgment")) == ["Errand not done"]
  expect tab.has_text(css(".entrance [role=status]"), "Errand not done")

  tab.click("Bare head")
  expect tab.texts(css(".originals li:first-child .owes")) == ["Owes the staghorn and the pom-poms"]
  expect tab.texts(css(".judgment")) == ["Errand done"]
  expect tab.has_text(css(".entrance [role=status]"), "Errand done")
}

test "three owed pieces are listed with a comma, and two with just an and" {
  tab = open_game()
  spend_tide(tab, "Bakery", ["Violet frill"], "Promise to model her icing")
  spend_tide(tab, "Tavern", ["Violet frill"], "Promise to conduct her wedding")
  duchess = css(".originals li:nth-child(2) .owes")
  expect tab.texts(duchess) == ["Owes the tube sponge and the sugar kelp"]
  expect tab.texts(css(".originals li:nth-child(3) .owes")) == ["Owes the tube sponge"]

  spend_tide(tab, "Clinic", ["Violet frill"], "Promise to lead the keep-fit")
  expect tab.texts(duchess) == ["Owes the tube sponge, the sugar kelp and the pom-poms"]
}
