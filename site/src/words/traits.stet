// Puts what a piece does, and where it comes from, into words.
import ../rules/deeds { Deed }
import ../rules/senses { Sense }
import ../rules/wardrobe { Piece }

// Such as "spiky, very tall". It's empty if the piece makes no difference to the sense.
fn describe(piece: Piece, sense: Sense) -> Text {
  shift = piece.shift(sense)
  leanings = [leaning(shift.x, sense.left, sense.right), leaning(shift.y, sense.down, sense.up)]
  leanings.filter(words => not words.is_empty()).join(", ")
}

pub fn describe_fully(piece: Piece) -> Text {
  Sense.all.map(sense => describe(piece, sense)).filter(words => not words.is_empty()).join(" · ")
}

// This is only for a piece that the crab doesn't start with.
pub fn where_to_find(piece: Piece) -> Text {
  deed =
    Deed.all.first_where(it => it.kind == :blunder(piece)) else panic("no deed gives this piece")
  "for your {piece.slot.name}, from a blunder at the {deed.place.label}"
}

fn leaning(amount: Int, below: Str, above: Str) -> Text {
  word = if amount < 0 { below } else { above }
  match amount.abs() {
    0 => ""
    1 => word
    else => "very {word}"
  }
}

expect describe_fully(:fire_sponge) == "very red · spiky, very tall · smoky"
expect describe_fully(:vent_stones) == "red · very smoky"
expect describe_fully(:kelp_cloak) == "green · very smooth, wide · very rank"
