// What the deeds add up to, in each neighbor's hearts for the crab and for the originals.
import ./citizens { Identity, Neighbor }
import ./deeds { Deed }
import ./memories { Memory, credit, is_in_order, memories }
import ./promises { comes_without, is_broken_promise }
import ./season { Season }

// The hearts that a memory earns for whoever it's credited to.
pub fn worth(season: Season, memory: Memory) -> Int {
  claim result == hearts_due(season, memory.deed, memory.witness, memory.credited_to())

  // Breaking a promise is never better than keeping it.
  claim result <= memory.deed.hearts_from(memory.witness)

  felt = memory.deed.hearts_from(memory.witness)
  if is_broken_promise(season, memory) { -felt } else { felt }
}

// What a witness gives for a deed to whoever it credits with it, read afresh from the table.
spec fn hearts_due(season: Season, deed: Deed, witness: Neighbor, credited: Identity) -> Int {
  (from_host, from_onlooker) = deed.hearts
  given = if witness == deed.place.host { from_host } else { from_onlooker }
  if credited == :you and comes_without(season, deed) { -given } else { given }
}

// What the neighbor believes that someone has done.
pub fn deeds_of(season: Season, identity: Identity, neighbor: Neighbor) -> List<Memory> {
  claim is_in_order(result)
  claim every memory: Memory {
    result.has(memory)
      == (memories(season).has(memory)
        and memory.witness == neighbor
        and memory.credited_to() == identity)
  }

  memories(season).filter(it => it.witness == neighbor and it.credited_to() == identity)
}

pub fn hearts(season: Season, identity: Identity, neighbor: Neighbor) -> Int {
  // Each deed that the neighbor saw counts once, for whoever it's credited to and for nobody else.
  claim result == range_list(0, season.visits.size)
    .sum(at => hearts_from_visit(season, at, identity, neighbor))

  // No deed is worth more than three hearts, which keeps every sum of them small.
  claim result.abs() <= 3 * season.visits.size

  proof visits_add_up(season, identity, neighbor, season.visits.size)
  prove deeds_of(season, identity, neighbor).size <= 10
  prove every memory: Memory { -3 <= worth(season, memory) <= 3 }
  deeds_of(season, identity, neighbor).sum(memory => worth(season, memory))
}

spec fn hearts_from_visit(season: Season, at: Int, identity: Identity, neighbor: Neighbor) -> Int {
  deed = season.visits[at].deed
  was_there = deed.place.host == neighbor or deed.place.onlooker == neighbor
  is_credited = was_there and credit(season, at, neighbor) == identity
  if is_credited { hearts_due(season, deed, neighbor, identity) } else { 0 }
}

// By induction on the visits, each of which leaves two memories.
proof fn visits_add_up(season: Season, identity: Identity, neighbor: Neighbor, count: Int) {
  require 0 <= count <= season.visits.size
  claim memories(season)[..2 * count]
      .filter(it => it.witness == neighbor and it.credited_to() == identity)
      .sum(memory => worth(season, memory))
    == range_list(0, count).sum(at => hearts_from_visit(season, at, identity, neighbor))

  if count > 0 {
    visits_add_up(season, identity, neighbor, count - 1)
    all = memories(season)
    prove all[..2 * count] == all[..2 * (count - 1)] + [all[2 * count - 2], all[2 * count - 1]]

    // The last visit's two memories are worth just what that visit adds.
    prove [all[2 * count - 2], all[2 * count - 1]]
        .filter(it => it.witness == neighbor and it.credited_to() == identity)
        .sum(memory => worth(season, memory))
      == hearts_from_visit(season, count - 1, identity, neighbor)
  }
}

// What the whole reef thinks of someone.
pub fn reputation(season: Season, identity: Identity) -> Int {
  claim result
    == hearts(season, identity, :polly)
      + hearts(season, identity, :otto)
      + hearts(season, identity, :maureen)
      + hearts(season, identity, :pablo)
      + hearts(season, identity, :shelley)
      + hearts(season, identity, :finn)

  Neighbor.all.sum(neighbor => hearts(season, identity, neighbor))
}
