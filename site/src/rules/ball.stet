// What the deeds add up to, and how the neighbors vote at the ball.
import ./citizens { Identity, Neighbor }
import ./memories { Memory, memories }
import ./season { Season }
import ./wardrobe { Outfit }

pub const hearts_for_a_vote = 2
pub const votes_for_an_invitation = 4

// A promise is broken if it has come back to the crab, who is at the ball without the piece. A
// celebrity who is left with one is made to keep it.
pub fn is_broken_promise(season: Season, memory: Memory) -> Bool {
  :promise(owed) = memory.deed.kind else return false
  outfit = season.ball_outfit else return false
  memory.credited_to() == :you and not outfit.has(owed)
}

// The hearts that a memory earns for whoever it's credited to.
pub fn worth(season: Season, memory: Memory) -> Int {
  // Breaking a promise is never better than keeping it.
  claim result <= memory.deed.hearts_from(memory.witness)

  felt = memory.deed.hearts_from(memory.witness)
  if is_broken_promise(season, memory) { -felt } else { felt }
}

// What the neighbor believes that someone has done.
pub fn deeds_of(season: Season, identity: Identity, neighbor: Neighbor) -> List<Memory> {
  memories(season).filter(it => it.witness == neighbor and it.credited_to() == identity)
}

pub fn hearts(season: Season, identity: Identity, neighbor: Neighbor) -> Int {
  deeds_of(season, identity, neighbor).sum(memory => worth(season, memory))
}

// What the whole reef thinks of someone.
pub fn reputation(season: Season, identity: Identity) -> Int {
  Neighbor.all.sum(neighbor => hearts(season, identity, neighbor))
}

pub fn votes_for_you(season: Season, neighbor: Neighbor) -> Bool {
  // Nobody votes for the crab on the strength of what they think someone else did.
  claim if result {
    any memory in memories(season) { memory.witness == neighbor and memory.credited_to() == :you }
  }

  hearts(season, :you, neighbor) >= hearts_for_a_vote
}

pub fn votes(season: Season) -> Int { Neighbor.all.count(it => votes_for_you(season, it)) }

pub type Ending = turned_away | invited | guest_of_honor

pub fn ending(season: Season) -> Ending {
  count = votes(season)
  if count == Neighbor.all.size { return :guest_of_honor }
  if count >= votes_for_an_invitation { :invited } else { :turned_away }
}

// The season as it would be if the crab went in to the ball in this outfit. It's unchanged if the
// crab can't.
pub fn rehearse(take season: Season, outfit: Outfit) -> Season {
  season.enter_ball(outfit) catch _ {}
  season
}
