// Small turns of phrase that several screens share.
import ../rules/calendar { Ball, Tide }
import ../rules/citizens { Identity }
import ../rules/pearls { Pearl, pearl_count, total_won }
import ../rules/wardrobe { Piece }

pub fn capitalized(words: Str) -> Text {
  if words.is_empty() { "" } else { "{words[..1].upper_ascii()}{words[1..]}" }
}

// The items as they read in a sentence, with "and" before the last.
pub fn listed(items: [Text]) -> Text {
  if items.size <= 1 { return items.join("") }
  "{items[..items.size - 1].join(", ")} and {items[items.size - 1]}"
}

// The name as it reads after "takes you for".
pub fn seeming(identity: Identity) -> Str {
  if identity == :you { "yourself" } else { identity.label }
}

// The name as it reads in a caption, with no article.
pub fn caption(identity: Identity) -> Str { identity.label.strip_prefix("the ") else "Just you" }

// The name as it reads in the middle of a sentence.
pub fn piece_name(piece: Piece) -> Text { piece.label.lower_ascii() }

// Such as "the staghorn and the pom-poms".
pub fn piece_list(pieces: [Piece]) -> Text { listed(pieces.map(it => "the {piece_name(it)}")) }

// The player counts the tides from 1.
pub fn tide_number(tide: Tide) -> Int { Int(tide) + 1 }

pub fn timetable_entry(ball: Ball, tide: Tide) -> Text {
  "{tide.label}: {ball.caller(tide).label} calls at the {ball.calls_at(tide).label}"
}

// A number with its sign, and a proper minus.
pub fn signed(number: Int) -> Text {
  if number > 0 { "+{number}" } else if number < 0 { "−{-number}" } else { "0" }
}

pub fn pearl_total(won: Set<Pearl>) -> Text { "{total_won(won)} of {pearl_count} pearls" }

expect [signed(2), signed(0), signed(-3)] == ["+2", "0", "−3"]
expect capitalized("the Diva") == "The Diva"

expect [listed(["a"]), listed(["a", "b"]), listed(["a", "b", "c"])]
  == ["a", "a and b", "a, b and c"]
