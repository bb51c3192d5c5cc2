// Small turns of phrase that several screens share.
import ../rules/citizens { Identity }

pub fn capitalized(words: Str) -> Text {
  if words.is_empty() { "" } else { "{words[..1].upper_ascii()}{words[1..]}" }
}

// The name as it reads after "takes you for".
pub fn seeming(identity: Identity) -> Str {
  if identity == :you { "yourself" } else { identity.label }
}

// The name as it reads in a caption, with no article.
pub fn caption(identity: Identity) -> Str { identity.label.strip_prefix("the ") else "Just you" }

// A number with its sign, and a proper minus.
pub fn signed(number: Int) -> Text {
  if number > 0 { "+{number}" } else if number < 0 { "−{-number}" } else { "0" }
}

expect [signed(2), signed(0), signed(-3)] == ["+2", "0", "−3"]
expect capitalized("the Diva") == "The Diva"
