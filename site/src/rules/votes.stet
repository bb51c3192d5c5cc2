// How the neighbors vote on the crab, and whether that lets it in.
import ./citizens { Neighbor }
import ./hearts { hearts }
import ./memories { memories }
import ./season { Season }

pub const hearts_for_a_vote = 2
pub const votes_for_an_invitation = 4

pub fn votes_for_you(season: Season, neighbor: Neighbor) -> Bool {
  // The claims from here on spell their numbers out, so that a slip in a constant breaks them.
  claim result == (hearts(season, :you, neighbor) >= 2)

  // Nobody votes for the crab on the strength of what they think someone else did.
  claim if result {
    any memory in memories(season) { memory.witness == neighbor and memory.credited_to() == :you }
  }

  hearts(season, :you, neighbor) >= hearts_for_a_vote
}

pub fn votes(season: Season) -> Int {
  claim result == Neighbor.all.count(it => hearts(season, :you, it) >= 2)

  Neighbor.all.count(it => votes_for_you(season, it))
}

pub type Ending = turned_away | invited | guest_of_honor

pub fn ending(season: Season) -> Ending {
  claim (result != :turned_away) == (votes(season) >= 4)
  claim (result == :guest_of_honor) == every neighbor: Neighbor { votes_for_you(season, neighbor) }

  count = votes(season)
  if count == Neighbor.all.size { return :guest_of_honor }
  if count >= votes_for_an_invitation { :invited } else { :turned_away }
}
