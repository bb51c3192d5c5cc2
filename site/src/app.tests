import test_tabs { css, open_tab }

with test_tabs

test "the crab wears one piece in each slot, and the racks say what it does" {
  tab = open_tab("/")
  for piece in ["Tube sponge", "Kelp cloak", "Fire sponge"] { tab.click(piece) }
  expect tab.count(css(".crab [data-piece=fire_sponge]")) == 1
  expect tab.count(css(".crab [data-piece]")) == 2
  expect tab.texts(css(".wearing")) == [
    "Fire sponge very red · spiky, very tall · smoky",
    "Kelp cloak green · very smooth, wide · very rank",
    "Nothing but shell",
  ]

  tab.click("Bare head")
  expect tab.count(css(".crab [data-piece=fire_sponge]")) == 0
  expect tab.is_disabled("Urchin")
}
