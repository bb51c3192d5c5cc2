// What the deeds add up to, and how the neighbors vote at the ball.
import ./citizens { Identity, Neighbor }
import ./deeds { Deed }
import ./memories { Memory, credit, is_in_order, memories, recall }
import ./season { Season }
import ./wardrobe { Outfit }

pub const hearts_for_a_vote = 2
pub const votes_for_an_invitation = 4

// A promise is broken if it has come back to the crab, who is at the ball without the piece. A
// celebrity who is left with one is made to keep it.
pub fn is_broken_promise(season: Season, memory: Memory) -> Bool {
  claim result == (memory.credited_to() == :you and comes_without(season, memory.deed))

  :promise(owed) = memory.deed.kind else return false
  outfit = season.ball_outfit else return false
  memory.credited_to() == :you and not outfit.has(owed)
}

// The deed was a promise, and the crab has gone in to the ball with its piece in no slot.
spec fn comes_without(season: Season, deed: Deed) -> Bool {
  deed.kind is :promise(owed)
    and season.ball_outfit is some(outfit)
    and outfit.head != owed
    and outfit.back != owed
    and outfit.claws != owed
}

// The hearts that a memory earns for whoever it's credited to.
pub fn worth(season: Season, memory: Memory) -> Int {
  claim result == hearts_due(season, memory.deed, memory.witness, memory.credited_to())

  // Breaking a promise is never better than keeping it.
  claim result <= memory.deed.hearts_from(memory.witness)

  felt = memory.deed.hearts_from(memory.witness)
  if is_broken_promise(season, memory) { -felt } else { felt }
}

// What a witness gives for a deed to whoever it credits with it, read afresh from the table.
spec fn hearts_due(season: Season, deed: Deed, witness: Neighbor, credited: Identity) -> Int {
  (from_host, from_onlooker) = deed.hearts
  given = if witness == deed.place.host { from_host } else { from_onlooker }
  if credited == :you and comes_without(season, deed) { -given } else { given }
}

// What the neighbor believes that someone has done.
pub fn deeds_of(season: Season, identity: Identity, neighbor: Neighbor) -> List<Memory> {
  claim is_in_order(result)
  claim every memory: Memory {
    result.has(memory)
      == (memories(season).has(memory)
        and memory.witness == neighbor
        and memory.credited_to() == identity)
  }

  memories(season).filter(it => it.witness == neighbor and it.credited_to() == identity)
}

pub fn hearts(season: Season, identity: Identity, neighbor: Neighbor) -> Int {
  // Each deed that the neighbor saw counts once, for whoever it's credited to and for nobody else.
  claim result == range_list(0, season.visits.size)
    .sum(at => hearts_from_visit(season, at, identity, neighbor))

  // No deed is worth more than three hearts, which keeps every sum of them small.
  claim result.abs() <= 3 * season.visits.size

  proof visits_add_up(season, identity, neighbor, season.visits.size)
  prove deeds_of(season, identity, neighbor).size <= 10
  prove every memory: Memory { -3 <= worth(season, memory) <= 3 }
  deeds_of(season, identity, neighbor).sum(memory => worth(season, memory))
}

spec fn hearts_from_visit(season: Season, at: Int, identity: Identity, neighbor: Neighbor) -> Int {
  deed = season.visits[at].deed
  was_there = deed.place.host == neighbor or deed.place.onlooker == neighbor
  is_credited = was_there and credit(season, at, neighbor) == identity
  if is_credited { hearts_due(season, deed, neighbor, identity) } else { 0 }
}

// By induction on the visits, each of which leaves two memories.
proof fn visits_add_up(season: Season, identity: Identity, neighbor: Neighbor, count: Int) {
  require 0 <= count <= season.visits.size
  claim memories(season)[..2 * count]
      .filter(it => it.witness == neighbor and it.credited_to() == identity)
      .sum(memory => worth(season, memory))
    == range_list(0, count).sum(at => hearts_from_visit(season, at, identity, neighbor))

  if count > 0 {
    visits_add_up(season, identity, neighbor, count - 1)
    all = memories(season)
    prove all[..2 * count] == all[..2 * (count - 1)] + [all[2 * count - 2], all[2 * count - 1]]

    // The last visit's two memories are worth just what that visit adds.
    prove [all[2 * count - 2], all[2 * count - 1]]
        .filter(it => it.witness == neighbor and it.credited_to() == identity)
        .sum(memory => worth(season, memory))
      == hearts_from_visit(season, count - 1, identity, neighbor)
  }
}

// The hearts that someone had from the neighbor until the crab came in to the ball, at what they're
// worth now. So a promise that the entrance hands to the crab, broken, is already counted against
// it.
pub fn hearts_at_the_door(season: Season, identity: Identity, neighbor: Neighbor) -> Int {
  claim if season.ball_outfit is none { result == hearts(season, identity, neighbor) }

  prove every i, memory in memories(season) { moves_only_if_double(season, memory) } by {
    one_memory_moves(season, i / 2, memory.witness)
  }

  proof memories_add_up(season, memories(season), neighbor, identity)
  held =
    memories(season).filter(it => it.witness == neighbor and it.credited_at_the_door() == identity)
  prove held.size <= 10
  prove every memory: Memory { -3 <= worth(season, memory) <= 3 }
  held.sum(memory => worth(season, memory))
}

// A neighbor's figures for the crab, and for whoever it takes the crab for at the ball, add up to
// the hearts that it votes by. Any other figure is just that celebrity's hearts.
pub proof fn figures_add_up(season: Season, neighbor: Neighbor, other: Identity) {
  spec seeming = seeming_at_ball(season, neighbor)
  claim hearts(season, :you, neighbor)
    == hearts_at_the_door(season, :you, neighbor)
      + if seeming == :you { 0 } else { hearts_at_the_door(season, seeming, neighbor) }
  claim if other != :you and other != seeming {
    hearts_at_the_door(season, other, neighbor) == hearts(season, other, neighbor)
  }

  prove every i, memory in memories(season) { moves_only_if_double(season, memory) } by {
    one_memory_moves(season, i / 2, memory.witness)
  }

  memories_add_up(season, memories(season), neighbor, other)
}

spec fn seeming_at_ball(season: Season, neighbor: Neighbor) -> Identity {
  outfit = season.ball_outfit else return :you
  neighbor.recognize(outfit)
}

spec fn moves_only_if_double(season: Season, memory: Memory) -> Bool {
  was = memory.credited_at_the_door()
  memory.credited_to() == if was == seeming_at_ball(season, memory.witness) { :you } else { was }
}

proof fn one_memory_moves(season: Season, at: Int, witness: Neighbor) {
  require 0 <= at < season.visits.size
  claim moves_only_if_double(season, recall(season, at, witness))
}

// By induction on the memories.
proof fn memories_add_up(season: Season, all: [Memory], neighbor: Neighbor, other: Identity) {
  require every memory in all { moves_only_if_double(season, memory) }

  spec seeming = seeming_at_ball(season, neighbor)
  claim sum_now(season, all, :you, neighbor)
    == sum_at_the_door(season, all, :you, neighbor)
      + if seeming == :you { 0 } else { sum_at_the_door(season, all, seeming, neighbor) }
  claim if other != :you and other != seeming {
    sum_at_the_door(season, all, other, neighbor) == sum_now(season, all, other, neighbor)
  }

  if all.size > 0 {
    memories_add_up(season, all[..all.size - 1], neighbor, other)
    prove all == all[..all.size - 1] + [all[all.size - 1]]
  }
}

spec fn sum_now(season: Season, all: [Memory], identity: Identity, neighbor: Neighbor) -> Int {
  all
    .filter(it => it.witness == neighbor and it.credited_to() == identity)
    .sum(memory => worth(season, memory))
}

spec fn sum_at_the_door(
  season: Season,
  all: [Memory],
  identity: Identity,
  neighbor: Neighbor,
) -> Int {
  all
    .filter(it => it.witness == neighbor and it.credited_at_the_door() == identity)
    .sum(memory => worth(season, memory))
}

// What the whole reef thinks of someone.
pub fn reputation(season: Season, identity: Identity) -> Int {
  claim result
    == hearts(season, identity, :polly)
      + hearts(season, identity, :otto)
      + hearts(season, identity, :maureen)
      + hearts(season, identity, :pablo)
      + hearts(season, identity, :shelley)
      + hearts(season, identity, :finn)

  Neighbor.all.sum(neighbor => hearts(season, identity, neighbor))
}

pub fn votes_for_you(season: Season, neighbor: Neighbor) -> Bool {
  // The claims from here on spell their numbers out, so that a slip in a constant breaks them.
  claim result == (hearts(season, :you, neighbor) >= 2)

  // Nobody votes for the crab on the strength of what they think someone else did.
  claim if result {
    any memory in memories(season) { memory.witness == neighbor and memory.credited_to() == :you }
  }

  hearts(season, :you, neighbor) >= hearts_for_a_vote
}

pub fn votes(season: Season) -> Int {
  claim result == Neighbor.all.count(it => hearts(season, :you, it) >= 2)

  Neighbor.all.count(it => votes_for_you(season, it))
}

pub type Ending = turned_away | invited | guest_of_honor

pub fn ending(season: Season) -> Ending {
  claim never panics
  claim (result != :turned_away) == (votes(season) >= 4)
  claim (result == :guest_of_honor) == every neighbor: Neighbor { votes_for_you(season, neighbor) }

  count = votes(season)
  if count == Neighbor.all.size { return :guest_of_honor }
  if count >= votes_for_an_invitation { :invited } else { :turned_away }
}

// The season as it would be if the crab went in to the ball in this outfit. It's unchanged if the
// crab can't.
pub fn rehearse(take season: Season, outfit: Outfit) -> Season {
  spec is_time = old season.visits.size == 5 and old season.ball_outfit is none
  spec can_enter = is_time and old season.wearable(outfit) == outfit
  claim result.ball == old season.ball and result.visits == old season.visits
  claim result.ball_outfit == if can_enter { outfit } else { old season.ball_outfit }

  season.enter_ball(outfit) catch _ {}
  season
}
