import test_tabs { css, open_tab }

with test_tabs

test "the crab wears one piece in each slot, and the racks say what it does" {
  tab = open_tab("/")
  for piece in ["Tube sponge", "Kelp cloak", "Fire sponge"] { tab.click(piece) }
  expect tab.count(css(".crab [data-piece=fire_sponge]")) == 1
  expect tab.count(css(".crab [data-piece]")) == 2
  expect tab.texts(css(".wearing")) == [
    "Fire sponge very red · spiky, very tall · smoky",
    "Kelp cloak green · very smooth, wide · very rank",
    "Nothing but shell",
  ]

  tab.click("Bare head")
  expect tab.count(css(".crab [data-piece=fire_sponge]")) == 0
  expect tab.is_disabled("Urchin")
}

test "the two neighbors in a room can take one costume for two celebrities" {
  tab = open_tab("/")
  expect tab.texts(css(".thought text")) == ["Just you", "Just you"]
  for piece in ["Fire sponge", "Violet frill", "Vent stones"] { tab.click(piece) }
  expect tab.texts(css(".thought text")) == ["Admiral", "Diva"]

  tab.click(css("[role=tab]", text: "Post Office"))
  expect tab.texts(css(".name-tag")) == ["Otto · outline", "Maureen · smell"]
  expect tab.texts(css(".thought text")) == ["Diva", "Bishop"]
}
