// How the evening ends.
import ../rules/ball { Ending }

pub table headline(ending: Ending) -> Str {
  :turned_away    => "Not on the list"
  :invited        => "You are invited"
  :guest_of_honor => "Guest of honor"
}

pub table last_word(ending: Ending) -> Str {
  :turned_away    => "You watch the ball through a gap in the coral. It looks lovely. A passing wrasse mistakes you for a shrub, and you let him."
  :invited        => "The card is made out to “The Crab”. It’s the first thing that you have ever been given under your own name. You dance sideways until dawn."
  :guest_of_honor => "You lead the first waltz, and the whole reef goes sideways after you. By next season, the Admiral is wearing a sponge in the hope of being mistaken for you."
}
