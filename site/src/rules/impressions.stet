// What one visit does to a witness's mind. A deed's card tells this beforehand, and the story of
// the visit tells it afterward.
import ./calendar { Ball }
import ./citizens { Neighbor }
import ./deeds { Deed }
import ./hearts { hearts }
import ./memories { Memory, credit, memories, recall }
import ./season { Season }
import ./visits { Visit }
import ./wardrobe { Outfit }

// This covers the imported files too. A file of rules needs the line if no other one imports it.
must not panic

// What the witness believes of a visit as the crab leaves it.
pub fn impression(ball: Ball, visit: Visit, witness: Neighbor) -> Memory {
  taken_for = witness.recognize(visit.outfit)
  evidence = visit.evidence_for(ball, witness)
  Memory { tide: visit.tide, witness, deed: visit.deed, taken_for, evidence }
}

// A card tells the truth: once its visit is made, the witness remembers just what it said.
pub proof fn impressions_come_true(season: Season, witness: Neighbor) {
  require season.ball_outfit is none and season.visits.size > 0

  spec latest = season.visits.size - 1
  claim impression(season.ball, season.visits[latest], witness) == recall(season, latest, witness)
}

// Where the witness's hearts for the crab will end if this deed is done next, counting any earlier
// deeds that it moves. It's none if the deed can't be done.
pub fn hearts_after(season: Season, outfit: Outfit, deed: Deed, witness: Neighbor) -> Int? {
  claim every later: Season {
    if is_next(season, later)
        and later.visits[season.visits.size].outfit == outfit
        and later.visits[season.visits.size].deed == deed {
      result == hearts(later, :you, witness)
    }
  }

  var next = copy season
  next.visit(outfit, deed) catch _ { return none }
  hearts(next, :you, witness)
}

// The witness's memory of the visit, after those of any earlier deeds that its evidence moved.
pub fn news(season: Season, visit: Visit, witness: Neighbor) -> List<Memory> {
  memories(season).filter(it => it.witness == witness and is_news(season.ball, it, visit))
}

fn is_news(ball: Ball, memory: Memory, visit: Visit) -> Bool {
  evidence = visit.evidence_for(ball, memory.witness)
  memory.tide == visit.tide or (evidence is not none and memory.evidence == evidence)
}

// The story lists the new deed and each one that has just changed hands. It lists no other, so
// nothing is reported to have moved twice.
pub proof fn news_is_what_changed(earlier: Season, later: Season, witness: Neighbor) {
  require is_next(earlier, later)

  spec latest = later.visits[earlier.visits.size]
  claim news(later, latest, witness)
    == memories(later).filter(it => it.witness == witness and is_changed(earlier, it))

  prove every i, memory in memories(later) {
    is_news(later.ball, memory, latest) == is_changed(earlier, memory)
  } by {
    one_memory_is_news(earlier, later, i / 2, memory.witness)
  }
}

proof fn one_memory_is_news(earlier: Season, later: Season, at: Int, witness: Neighbor) {
  require is_next(earlier, later) and 0 <= at < later.visits.size

  spec memory = recall(later, at, witness)
  claim is_news(later.ball, memory, later.visits[earlier.visits.size])
    == is_changed(earlier, memory)
}

// The later season is the earlier one and one more visit.
spec fn is_next(earlier: Season, later: Season) -> Bool {
  later.ball == earlier.ball
    and later.visits.size == earlier.visits.size + 1
    and later.ball_outfit is none
    and every i, visit in earlier.visits { later.visits[i] == visit }
}

spec fn is_changed(earlier: Season, memory: Memory) -> Bool {
  at = Int(memory.tide)
  at >= earlier.visits.size or credit(earlier, at, memory.witness) != memory.credited_to()
}
