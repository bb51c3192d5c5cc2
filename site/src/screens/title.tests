import test_tabs { css, open_blank_tab, open_tab, wait }

test "the title shows off costumes until the player begins, and then doesn't come back"
    with test_tabs {
  tab = open_tab("/")
  expect tab.texts(css(".thought text")) == ["Admiral", "Diva"]
  for pair in ["Bishop Taxman", "Bishop Duchess", "Taxman Admiral", "Admiral Diva"] {
    wait(4s)
    expect tab.texts(css(".thought text")).join(" ") == pair
  }

  tab.click("Get dressed")
  tab.reload()
  expect tab.is_checked("Bare head") and not tab.is_visible("Get dressed")
}

test "the title keeps its first costume if the browser asks for reduced motion" with test_tabs {
  tab = open_blank_tab()
  tab.set_reduced_motion(true)
  tab.visit("/")
  for _ in 0..4 {
    wait(4s)
    expect tab.texts(css(".thought text")) == ["Admiral", "Diva"]
  }
}

test "the rules can be read again during the game" with test_tabs {
  tab = open_tab("/")
  tab.click("Get dressed")
  tab.click("How to play")
  expect tab.has_text(css("dialog"), "Fourth tide: the Diva calls at the Clinic")
  tab.click("Back to the reef")
  expect tab.count(css("dialog")) == 0
}

test "the keyboard can find out where a locked piece goes, and where it comes from" with test_tabs {
  tab = open_tab("/")
  tab.press_in("Get dressed", "enter")
  tab.press_in("How to play", "enter")
  expect tab.has_text(css("dialog"), "Urchin: for your head, from a blunder at the Clinic")
}

test "How to play explains errands, pearls and the four fates" with test_tabs {
  tab = open_tab("/")
  tab.click("Get dressed")
  tab.click("How to play")
  expect tab.has_text(css("dialog"), "Each season has an errand")
  for term in ["Adored", "Disgraced", "Talked about", "Untouched", "Invited", "Errand", "Honor"] {
    expect tab.texts(css("dialog li")).count(it => it.starts_with("{term}: ")) == 1
  }
}

test "How to play explains striking out a visit" with test_tabs {
  tab = open_tab("/")
  tab.click("Get dressed")
  tab.click("How to play")
  expect tab.has_text(css("dialog"), "Gossip lists your visits. Strike one out")
}
