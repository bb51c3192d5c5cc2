// When a promise to wear a piece at the ball is broken.
import ./deeds { Deed }
import ./memories { Memory }
import ./season { Season }

// A promise is broken if it has come back to the crab, who is at the ball without the piece. A
// celebrity who is left with one is made to keep it.
pub fn is_broken_promise(season: Season, memory: Memory) -> Bool {
  claim result == (memory.credited_to() == :you and comes_without(season, memory.deed))

  :promise(owed) = memory.deed.kind else return false
  outfit = season.ball_outfit else return false
  memory.credited_to() == :you and not outfit.has(owed)
}

// The deed was a promise, and the crab has gone in to the ball with its piece in no slot.
pub spec fn comes_without(season: Season, deed: Deed) -> Bool {
  deed.kind is :promise(owed)
    and season.ball_outfit is some(outfit)
    and outfit.head != owed
    and outfit.back != owed
    and outfit.claws != owed
}
