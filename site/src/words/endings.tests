import ../rules/citizens { celebrities }
import ../rules/drawn { drawn_season }
import ../rules/hearts { worth }
import ../rules/originals { fate, left_with }

const negatives: List<Text> = ["no", "not", "nobody", "none", "nothing", "never", "neither"]

// What a fate's words say didn't happen at the ball.
type Denial = nothing | thanks_and_blame

// A test can't read English, so any words that have a negative need an answer here.
fn denial(words: Str) -> Denial {
  if words.contains("Nobody has thanked or blamed") { return :thanks_and_blame }

  // These are about the original's own life, before the ball.
  for phrase in [
    "remembers none",
    "never done a thing",
    "never gave",
    "never been thanked before",
  ] {
    if words.contains(phrase) { return :nothing }
  }

  plain = " {words.lower_ascii().replace("n’t", " not").replace(".", " ").replace(",", " ")}"
  if negatives.any(it => plain.contains(" {it} ")) { panic("say what this denies: {words}") }
  :nothing
}

test "no fate's words deny a remark that's shown" {
  var tried = Set<(Identity, Fate)>()
  for seed in 0..500 {
    season = drawn_season(seed)
    for celebrity in celebrities {
      remarks = left_with(season, celebrity)
      if not remarks.is_empty() { tried.add((celebrity, fate(season, celebrity))) }
      is_true = match denial(afterlife(celebrity, fate(season, celebrity))) {
        :nothing => true
        :thanks_and_blame => remarks.all(it => worth(season, it) == 0)
      }

      expect is_true
    }
  }

  // Each original has met each fate with a remark beside it, even that of being untouched.
  expect tried.size == celebrities.size * Fate.all.size
}
