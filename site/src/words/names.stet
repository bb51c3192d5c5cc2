// Small turns of phrase that several screens share.
import ../rules/citizens { Identity }
import ../rules/pearls { Pearl, pearl_count, total_won }

pub fn capitalized(words: Str) -> Text {
  if words.is_empty() { "" } else { "{words[..1].upper_ascii()}{words[1..]}" }
}

// The items as they read in a sentence, with "and" before the last.
pub fn listed(items: [Text]) -> Text {
  if items.size <= 1 { return items.join("") }
  "{items[..items.size - 1].join(", ")} and {items[items.size - 1]}"
}

// The name as it reads after "takes you for".
pub fn seeming(identity: Identity) -> Str {
  if identity == :you { "yourself" } else { identity.label }
}

// The name as it reads in a caption, with no article.
pub fn caption(identity: Identity) -> Str { identity.label.strip_prefix("the ") else "Just you" }

// A number with its sign, and a proper minus.
pub fn signed(number: Int) -> Text {
  if number > 0 { "+{number}" } else if number < 0 { "−{-number}" } else { "0" }
}

pub fn pearl_total(won: Set<Pearl>) -> Text { "{total_won(won)} of {pearl_count} pearls" }

expect [signed(2), signed(0), signed(-3)] == ["+2", "0", "−3"]
expect capitalized("the Diva") == "The Diva"

expect [listed(["a"]), listed(["a", "b"]), listed(["a", "b", "c"])]
  == ["a", "a and b", "a, b and c"]
