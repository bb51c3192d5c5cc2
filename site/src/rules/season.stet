// One play of a season: five visits and then the ball. Its Ball says which of the five seasons is
// being played. A Season holds only what the player chose. What the neighbors believe is worked out
// from that, in memories.stet.
import ./calendar { Ball, Tide }
import ./deeds { Deed }
import ./visits { Visit }
import ./wardrobe { Outfit, Piece, Slot }

pub const tide_count = 5

claim tide_count == 5 and Tide.all.size == 5

pub type Season {
  pub readonly ball: Ball,
  pub readonly visits: List<Visit>,
  pub readonly ball_outfit: Outfit?,
}
  claim @visits.size <= tide_count
  claim every i, visit in @visits { Int(visit.tide) == i and visit.is_allowed() }
  // No deed is done twice, and nothing is worn before it has been come by.
  claim every i, visit in @visits {
    every earlier in 0..i { @visits[earlier].deed != visit.deed }
  }
  claim every i, visit in @visits { can_dress(@visits[..i], visit.outfit) }
  claim if @ball_outfit is some(outfit) {
    @visits.size == tide_count and can_dress(@visits, outfit)
  }
  // No move turns one season into another.
  claim every method { @ball == old @ball }

pub type Refusal = wrong_time | not_owned | not_allowed | already_done

pub fn Season.new(ball: Ball) -> Season {
  claim result.ball == ball and result.visits.is_empty()

  Season { ball, visits: [], ball_outfit: none }
}

// The tide of the next visit, or none once it's time for the ball.
pub fn Season.tide(self) -> Tide? {
  claim if result is some(tide) { Int(tide) == @visits.size } else { @visits.size == tide_count }

  Tide.all.get(@visits.size)
}

pub fn Season.has_done(self, deed: Deed) -> Bool {
  claim result == any visit in @visits { visit.deed == deed }

  @visits.any(visit => visit.deed == deed)
}

pub fn Season.owns(self, piece: Piece) -> Bool {
  claim result == has_come_by(@visits, piece)

  is_owned(@visits, piece)
}

// The rule for owning a piece, kept apart from the code so that the two can't share a slip.
spec fn has_come_by(visits: [Visit], piece: Piece) -> Bool {
  piece.is_starter or any visit in visits { visit.deed.kind is :blunder(loot) and loot == piece }
}

fn is_owned(visits: [Visit], piece: Piece) -> Bool {
  piece.is_starter or visits.any(visit => visit.deed.kind == :blunder(piece))
}

fn can_dress(visits: [Visit], outfit: Outfit) -> Bool {
  claim result == every slot: Slot {
    if outfit.at(slot) is some(piece) { has_come_by(visits, piece) }
  }

  can_wear(visits, outfit.head) and can_wear(visits, outfit.back) and can_wear(visits, outfit.claws)
}

fn can_wear(visits: [Visit], worn: Piece?) -> Bool { is_owned(visits, worn else return true) }

// The outfit, less any piece that the crab doesn't own.
pub fn Season.wearable(self, outfit: Outfit) -> Outfit {
  claim can_dress(@visits, result)
  claim if can_dress(@visits, outfit) { result == outfit }
  claim every slot: Slot {
    result.at(slot) == if outfit.at(slot) is some(piece) and @owns(piece) { piece } else { none }
  }

  Outfit {
    head: if can_wear(@visits, outfit.head) { outfit.head } else { none },
    back: if can_wear(@visits, outfit.back) { outfit.back } else { none },
    claws: if can_wear(@visits, outfit.claws) { outfit.claws } else { none },
  }
}

pub fn Season.visit(edit self, outfit: Outfit, deed: Deed) {
  spec is_welcome = deed.needs is none or deed.needs == deed.place.host.recognize(outfit)
  spec has_time = old @visits.size < tide_count
  claim succeeds
    == (has_time and is_welcome and can_dress(old @visits, outfit) and not old @has_done(deed))
  claim if fails { identical(self, old self) }
  claim @ball_outfit == old @ball_outfit
  claim if succeeds {
    @visits == old @visits + [Visit { tide: Tide.all[old @visits.size], outfit, deed }]
  }

  visit = Visit { tide: @tide() else fail Refusal.wrong_time, outfit, deed }
  if not can_dress(@visits, outfit) { fail Refusal.not_owned }
  if not visit.is_allowed() { fail Refusal.not_allowed }
  if @has_done(deed) { fail Refusal.already_done }
  @visits.push(visit)
}

pub fn Season.enter_ball(edit self, outfit: Outfit) {
  spec is_time = old @visits.size == tide_count and old @ball_outfit is none
  claim succeeds == (is_time and can_dress(@visits, outfit))
  claim if fails { identical(self, old self) } else { @ball_outfit == outfit }
  claim @visits == old @visits

  if @visits.size < tide_count or @ball_outfit is not none { fail Refusal.wrong_time }
  if not can_dress(@visits, outfit) { fail Refusal.not_owned }
  @ball_outfit = outfit
}

// Takes back the player's last choice, which is the entrance to the ball or else a visit.
pub fn Season.turn_back(edit self) {
  claim @ball_outfit is none
  claim if old @ball_outfit is none { @visits == (old @visits)[..max(0, old @visits.size - 1)] }
  claim if old @ball_outfit is not none { @visits == old @visits }

  if @ball_outfit is none { @visits.pop() } else { @ball_outfit = none }
}

// The later visits that wear a piece which this tide's blunder gave the crab.
pub fn Season.relying_on(self, tide: Tide) -> List<Visit> {
  claim every visit: Visit {
    result.has(visit) == any later in Int(tide) + 1..@visits.size {
      @visits[later] == visit and wears_loot(visit, @visits[Int(tide)])
    }
  }

  struck = @visits.get(Int(tide)) else return []
  :blunder(loot) = struck.deed.kind else return []
  @visits.filter(visit => visit.outfit.has(loot))
}

spec fn wears_loot(visit: Visit, source: Visit) -> Bool {
  source.deed.kind is :blunder(loot)
    and (visit.outfit.head == loot or visit.outfit.back == loot or visit.outfit.claws == loot)
}

// Makes it as if this tide's visit had never been paid, by paying the others again from the start.
// That's refused if one of them would be wearing a piece that the crab never came by.
pub fn Season.strike(edit self, tide: Tide) -> Visit {
  spec at = Int(tide)
  claim succeeds == (at < old @visits.size and (old self).relying_on(tide).is_empty())
  claim if fails { identical(self, old self) }
  claim if succeeds {
    result == (old @visits)[at] and is_remainder(old self, at, self)
  }

  // A strike is never refused if the other visits could have been paid without it.
  claim every fresh: Season {
    if is_remainder(old self, at, fresh) { succeeds and self == fresh }
  }

  struck = copy (@visits.get(Int(tide)) else fail Refusal.wrong_time)
  prove every fresh: Season {
    if is_remainder(self, at, fresh) {
      every later in at + 1..@visits.size { not wears_loot(@visits[later], struck) }
    }
  } by {
    if is_remainder(self, at, fresh) { loot_is_gone(self, at, fresh) }
  }

  var replayed = Season(@ball)
  for done, visit in @visits {
    invariant replayed.visits.size == if done > at { done - 1 } else { done }
    invariant every i, paid in replayed.visits {
      was = @visits[if i < at { i } else { i + 1 }]
      paid.outfit == was.outfit and paid.deed == was.deed
    }

    invariant every later in at + 1..done { not wears_loot(@visits[later], struck) }
    invariant every piece: Piece {
      if has_come_by(@visits[..done], piece) {
        has_come_by(replayed.visits, piece) or (done > at and struck.deed.kind == :blunder(piece))
      }
    }

    if visit.tide != tide { replayed.visit(visit.outfit, visit.deed) }
  }

  self = replayed
  struck
}

// The rest has all the whole's visits but one, in the same order, and hasn't gone in to the ball.
pub spec fn is_remainder(whole: Season, at: Int, rest: Season) -> Bool {
  0 <= at < whole.visits.size
    and rest.ball == whole.ball
    and rest.ball_outfit is none
    and rest.visits.size == whole.visits.size - 1
    and every i, visit in rest.visits {
      was = whole.visits[if i < at { i } else { i + 1 }]
      visit.outfit == was.outfit and visit.deed == was.deed
    }
}

// Only one blunder gives each piece, so a season that leaves it out never has that piece.
proof fn loot_is_gone(whole: Season, at: Int, rest: Season) {
  require is_remainder(whole, at, rest)
  claim if whole.visits[at].deed.kind is :blunder(loot) { not has_come_by(rest.visits, loot) }
  claim every later in at + 1..whole.visits.size {
    not wears_loot(whole.visits[later], whole.visits[at])
  }

  prove every later in at + 1..whole.visits.size {
    rest.visits[later - 1].outfit == whole.visits[later].outfit
  }
}

// However the player has chosen, there's a deed left to do on every tide, in any outfit.
pub proof fn no_dead_end(season: Season) {
  claim any deed: Deed { deed.needs is none and not season.has_done(deed) }
}

// A save that names no ball is from when there was only the one.
pub data Choices { ball: Ball = :reef, visits: List<Visit>, ball_outfit: Outfit? }

// A season is saved as the player's choices. A save may have been written by hand, so loading makes
// them again, one at a time, and rejects any that break the rules.
pub Season is StandIn {
  fn stand_in(self) -> Choices {
    Choices { ball: @ball, visits: @visits, ball_outfit: @ball_outfit }
  }

  fn from_stand_in(take choices: Choices) -> Season? {
    claim every saved: Season {
      if saved.stand_in() == old choices { result == saved }
    }

    // No choice is dropped or changed to make a save fit. A visit's tide comes from its position.
    claim if result is some(season) {
      season.ball == old choices.ball
        and season.ball_outfit == old choices.ball_outfit
        and season.visits.size == old choices.visits.size
        and every i, visit in old choices.visits {
          season.visits[i].outfit == visit.outfit and season.visits[i].deed == visit.deed
        }
    }

    var season = Season(choices.ball)
    for visit in choices.visits {
      season.visit(visit.outfit, visit.deed) catch _ { return none }
    }

    if choices.ball_outfit is some(outfit) {
      season.enter_ball(outfit) catch _ { return none }
    }

    season
  }
}

// Loading a saved season gives the same season, so no honest game is taken for a forged one.
pub proof fn loads_as_saved(season: Season) {
  claim Season.from_stand_in(season.stand_in()) == season
}
