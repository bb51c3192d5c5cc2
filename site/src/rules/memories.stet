// Who each neighbor believes did what.
import ./calendar { Tide }
import ./citizens { Identity, Neighbor }
import ./deeds { Deed }
import ./season { Season }
import ./visits { Evidence, reason, reveals }

// What one neighbor remembers of one deed. `evidence` is the first that it has seen, since then,
// that the celebrity it took the crab for was a disguise.
pub data Memory {
  tide: Tide,
  witness: Neighbor,
  deed: Deed,
  taken_for: Identity,
  evidence: Evidence?,
}

pub fn Memory.credited_to(self) -> Identity {
  if @evidence is none { @taken_for } else { :you }
}

// Who had the credit until the crab came in to the ball.
pub fn Memory.credited_at_the_door(self) -> Identity {
  if @evidence is some(:double_at_ball) { @taken_for } else { @credited_to() }
}

// What a neighbor who was at the season's visit number `at` now remembers of it.
pub fn recall(season: Season, at: Size, witness: Neighbor) -> Memory {
  require at < season.visits.size

  spec perceived = witness.recognize(season.visits[at].outfit)
  claim result.witness == witness and result.taken_for == perceived
  claim result.deed == season.visits[at].deed and result.tide == season.visits[at].tide

  claim result.credited_to() == credit(season, at, witness)
  claim (result.evidence is not none) == has_seen_through(season, at, witness, perceived)
  claim if result.evidence is some(evidence) {
    is_first_seen(season, at, witness, perceived, evidence)
  }

  visit = season.visits[at]
  taken_for = witness.recognize(visit.outfit)
  evidence = first_evidence(season, at, witness, taken_for)
  Memory { tide: visit.tide, witness, deed: visit.deed, taken_for, evidence }
}

// The rule for credit. A deed stays with whoever was perceived, until this very witness sees
// evidence.
pub spec fn credit(season: Season, at: Int, witness: Neighbor) -> Identity {
  perceived = witness.recognize(season.visits[at].outfit)
  if has_seen_through(season, at, witness, perceived) { :you } else { perceived }
}

// All the originals are at the ball, so whoever takes the crab for one there sees two of them.
spec fn has_seen_through(
  season: Season,
  from: Int,
  witness: Neighbor,
  celebrity: Identity,
) -> Bool {
  on_a_visit = any i in from..season.visits.size {
    reveals(season.ball, season.visits[i], witness, celebrity)
  }

  at_the_ball = season.ball_outfit is some(outfit) and witness.recognize(outfit) == celebrity
  celebrity != :you and (on_a_visit or at_the_ball)
}

// The evidence is that of the first visit to give the disguise away, or of the ball if none did.
spec fn is_first_seen(
  season: Season,
  from: Int,
  witness: Neighbor,
  celebrity: Identity,
  evidence: Evidence,
) -> Bool {
  until = match evidence {
    :slip(tide, _) | :double(tide) => Int(tide)
    :double_at_ball => season.visits.size
  }

  is_first = every i in from..until {
    not reveals(season.ball, season.visits[i], witness, celebrity)
  }

  is_seen = evidence is :double_at_ball
    or (from <= until < season.visits.size
      and reveals(season.ball, season.visits[until], witness, celebrity)
      and evidence == reason(season.visits[until], witness))
  is_seen and is_first
}

fn first_evidence(season: Season, from: Size, witness: Neighbor, seeming: Identity) -> Evidence? {
  claim (result is not none) == has_seen_through(season, from, witness, seeming)
  claim if result is some(evidence) { is_first_seen(season, from, witness, seeming, evidence) }

  if seeming == :you { return none }
  for at in from..season.visits.size {
    visit = season.visits[at]
    if witness.recognize(visit.outfit) != seeming { continue }
    if visit.evidence_for(season.ball, witness) is some(evidence) { return evidence }
  }

  if witness.recognize(try season.ball_outfit) == seeming { :double_at_ball } else { none }
}

// Everything that anyone remembers, oldest first.
pub fn memories(season: Season) -> List<Memory> {
  // Each deed is remembered by the two who were there, and by nobody else.
  claim result.size == 2 * season.visits.size
  claim every at, visit in season.visits {
    result[2 * at] == recall(season, at, visit.deed.place.host)
      and result[2 * at + 1] == recall(season, at, visit.deed.place.onlooker)
  }

  claim is_in_order(result)

  var all = List<Memory>()
  for at, visit in season.visits {
    all.push(recall(season, at, visit.deed.place.host))
    all.push(recall(season, at, visit.deed.place.onlooker))
  }

  all
}

// Oldest first, and the host before the onlooker. So no memory is in such a list twice.
pub spec fn is_in_order(list: [Memory]) -> Bool {
  every later in 0..list.size {
    every earlier in 0..later { turn(list[earlier]) < turn(list[later]) }
  }
}

spec fn turn(memory: Memory) -> Int {
  2 * Int(memory.tide) + if memory.witness == memory.deed.place.host { 0 } else { 1 }
}

// What must never happen to a memory when the crab makes another visit.
pub proof fn no_rewriting_history(earlier: Season, later: Season, at: Size, witness: Neighbor) {
  require later.ball == earlier.ball
  require later.visits.size == earlier.visits.size + 1 and at < earlier.visits.size
  require every i, visit in earlier.visits { later.visits[i] == visit }

  spec was = recall(earlier, at, witness).credited_to()
  spec now = recall(later, at, witness).credited_to()
  spec latest = later.visits[earlier.visits.size]

  // A deed never passes from one celebrity to another, or from the crab back to a celebrity.
  claim now == was or now == :you

  // Word doesn't travel, so a neighbor who wasn't there learns nothing.
  claim if later.ball_outfit is none and not latest.deed.place.has(witness) { now == was }

  // Evidence moves all that the witness credited to that celebrity, and nothing else.
  claim if later.ball_outfit is none {
    now == if reveals(later.ball, latest, witness, was) { :you } else { was }
  }
}

// What the entrance to the ball does to a memory.
pub proof fn entrance_moves_only_doubles(
  earlier: Season,
  later: Season,
  at: Size,
  witness: Neighbor,
) {
  require earlier.ball_outfit is none
    and later.ball == earlier.ball
    and later.visits == earlier.visits
    and at < earlier.visits.size

  spec was = recall(earlier, at, witness).credited_to()
  spec now = recall(later, at, witness)
  spec sees_two =
    was != :you and later.ball_outfit is some(outfit) and witness.recognize(outfit) == was

  claim now.credited_at_the_door() == was
  claim now.credited_to() == if sees_two { :you } else { was }

  // The ball is named as the reason for just those deeds that it moved.
  claim (now.evidence is some(:double_at_ball)) == sees_two
}
