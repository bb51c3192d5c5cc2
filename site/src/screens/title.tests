import test_tabs { css, open_blank_tab, open_tab, wait }

with test_tabs

test "the title shows off costumes until the player begins, and then doesn't come back" {
  tab = open_tab("/")
  expect tab.texts(css(".thought text")) == ["Admiral", "Diva"]
  for pair in ["Bishop Taxman", "Bishop Duchess", "Taxman Admiral", "Admiral Diva"] {
    wait(4s)
    expect tab.texts(css(".thought text")).join(" ") == pair
  }

  tab.click("Get dressed")
  tab.reload()
  expect tab.is_checked("Bare head") and not tab.is_visible("Get dressed")
}

test "the title keeps its first costume if the browser asks for reduced motion" {
  tab = open_blank_tab()
  tab.set_reduced_motion(true)
  tab.visit("/")
  for _ in 0..4 {
    wait(4s)
    expect tab.texts(css(".thought text")) == ["Admiral", "Diva"]
  }
}
