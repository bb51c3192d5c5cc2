import test_tabs { css }
import ../playing { go_to_the_vote }
import ../rules/pearls { Pearl }
import ../rules/plays { errand_visits, every_pearl }
import ../rules/progress { Save }
import ../saves { open_saved }

test "the fifteenth pearl brings the picture and the last word, and the fourteenth doesn't"
    with test_tabs {
  // This play earns the first of these, and not the second.
  missing = Pearl { ball: :reef, prize: each(Prize.errand, Prize.honor) }
  tab = open_saved(Save {
    season: errand_visits(:reef),
    pearls: Set.of(every_pearl.filter(it => it != missing)),
  })

  go_to_the_vote(tab)
  is_complete = missing.prize == :errand
  expect tab.is_visible(last_word_of_all) == is_complete
  expect (tab.count(css(".finale [role=img]")) == 1) == is_complete

  tab.click("Turn back")
  tab.click("Seasons")
  expect tab.has_text(css("dialog"), last_word_of_all) == is_complete
}
