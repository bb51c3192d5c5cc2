// Small turns of phrase that several screens share.
import ../rules/citizens { Identity }

pub fn capitalized(words: Str) -> Text {
  if words.is_empty() { "" } else { "{words[..1].upper_ascii()}{words[1..]}" }
}

// The name as it reads after "takes you for".
pub fn seeming(identity: Identity) -> Str {
  if identity == :you { "yourself" } else { identity.label }
}

// The name as it reads in a caption, with no article.
pub fn caption(identity: Identity) -> Str { identity.label.strip_prefix("the ") else "Just you" }

expect capitalized("the Diva") == "The Diva"
