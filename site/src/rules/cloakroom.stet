// What the cloakroom foretells of an outfit: the season as the ball would leave it, and the figures
// that explain each neighbor's total.
import ./citizens { Identity, Neighbor }
import ./hearts { hearts, worth }
import ./memories { Memory, memories, recall }
import ./season { Season }
import ./wardrobe { Outfit }

// The season as it would be if the crab went in to the ball in this outfit. It's unchanged if the
// crab can't.
pub fn rehearse(take season: Season, outfit: Outfit) -> Season {
  spec is_time = old season.visits.size == 5 and old season.ball_outfit is none
  spec can_enter = is_time and old season.wearable(outfit) == outfit
  claim result.ball == old season.ball and result.visits == old season.visits
  claim result.ball_outfit == if can_enter { outfit } else { old season.ball_outfit }

  season.enter_ball(outfit) catch _ {}
  season
}

// The hearts that someone had from the neighbor until the crab came in to the ball, at what they're
// worth now. So a promise that the entrance hands to the crab, broken, is already counted against
// it.
pub fn hearts_at_the_door(season: Season, identity: Identity, neighbor: Neighbor) -> Int {
  claim if season.ball_outfit is none { result == hearts(season, identity, neighbor) }

  prove every i, memory in memories(season) { moves_only_if_double(season, memory) } by {
    one_memory_moves(season, i / 2, memory.witness)
  }

  proof memories_add_up(season, memories(season), neighbor, identity)
  held =
    memories(season).filter(it => it.witness == neighbor and it.credited_at_the_door() == identity)
  prove held.size <= 10
  prove every memory: Memory { -3 <= worth(season, memory) <= 3 }
  held.sum(memory => worth(season, memory))
}

// A neighbor's figures for the crab, and for whoever it takes the crab for at the ball, add up to
// the hearts that it votes by. Any other figure is just that celebrity's hearts.
pub proof fn figures_add_up(season: Season, neighbor: Neighbor, other: Identity) {
  spec seeming = seeming_at_ball(season, neighbor)
  claim hearts(season, :you, neighbor)
    == hearts_at_the_door(season, :you, neighbor)
      + if seeming == :you { 0 } else { hearts_at_the_door(season, seeming, neighbor) }
  claim if other != :you and other != seeming {
    hearts_at_the_door(season, other, neighbor) == hearts(season, other, neighbor)
  }

  prove every i, memory in memories(season) { moves_only_if_double(season, memory) } by {
    one_memory_moves(season, i / 2, memory.witness)
  }

  memories_add_up(season, memories(season), neighbor, other)
}

spec fn seeming_at_ball(season: Season, neighbor: Neighbor) -> Identity {
  outfit = season.ball_outfit else return :you
  neighbor.recognize(outfit)
}

spec fn moves_only_if_double(season: Season, memory: Memory) -> Bool {
  was = memory.credited_at_the_door()
  memory.credited_to() == if was == seeming_at_ball(season, memory.witness) { :you } else { was }
}

proof fn one_memory_moves(season: Season, at: Int, witness: Neighbor) {
  require 0 <= at < season.visits.size
  claim moves_only_if_double(season, recall(season, at, witness))
}

// By induction on the memories.
proof fn memories_add_up(season: Season, all: [Memory], neighbor: Neighbor, other: Identity) {
  require every memory in all { moves_only_if_double(season, memory) }

  spec seeming = seeming_at_ball(season, neighbor)
  claim sum_now(season, all, :you, neighbor)
    == sum_at_the_door(season, all, :you, neighbor)
      + if seeming == :you { 0 } else { sum_at_the_door(season, all, seeming, neighbor) }
  claim if other != :you and other != seeming {
    sum_at_the_door(season, all, other, neighbor) == sum_now(season, all, other, neighbor)
  }

  if all.size > 0 {
    memories_add_up(season, all[..all.size - 1], neighbor, other)
    prove all == all[..all.size - 1] + [all[all.size - 1]]
  }
}

spec fn sum_now(season: Season, all: [Memory], identity: Identity, neighbor: Neighbor) -> Int {
  all
    .filter(it => it.witness == neighbor and it.credited_to() == identity)
    .sum(memory => worth(season, memory))
}

spec fn sum_at_the_door(
  season: Season,
  all: [Memory],
  identity: Identity,
  neighbor: Neighbor,
) -> Int {
  all
    .filter(it => it.witness == neighbor and it.credited_at_the_door() == identity)
    .sum(memory => worth(season, memory))
}
