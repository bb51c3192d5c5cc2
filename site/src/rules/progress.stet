// The saved game: the season in play, how much of it has been shown, and the pearls won so far.
import json { Json }
import ./calendar { Ball, Tide }
import ./citizens { celebrities }
import ./cloakroom { rehearse }
import ./deeds { Deed, Place }
import ./memories { memories }
import ./pearls { Pearl, deserves, is_open, pearls_earned }
import ./season { Season, is_remainder }
import ./wardrobe { Outfit }

// This covers the imported files too. A file of rules needs the line if no other one imports it.
must not panic

pub type Progress {
  pub has_begun: Bool = false,
  pub readonly season: Season = Season(:reef),
  pub place: Place = :bakery,
  pub outfit: Outfit = Outfit {},
  // Whether the story of the latest visit is still on the screen.
  pub is_reading: Bool = false,
  pub readonly arrivals_seen: u8 = 0,
  pub readonly pearls: Set<Pearl> = Set(),
}
  claim is_open(@pearls, @season.ball)
  claim every pearl: Pearl {
    if is_won_at(@season, @arrivals_seen, pearl) { @pearls.has(pearl) }
  }
  // No move loses a pearl, and none wins one except by reaching a vote that earns it.
  // Restoring is left out because it adds pearls that were won earlier. It has claims of its own.
  claim every method except [restore_pearls] {
    every pearl: Pearl {
      @pearls.has(pearl) == ((old @pearls).has(pearl) or is_won_at(@season, @arrivals_seen, pearl))
    }
  }

// The vote comes after the fifth arrival.
spec fn is_won_at(season: Season, arrivals_seen: u8, pearl: Pearl) -> Bool {
  arrivals_seen >= 5 and deserves(season, pearl)
}

pub fn Progress.new() -> Progress {
  claim result.season == Season(:reef) and result.pearls.is_empty()

  Progress {}
}

pub fn Progress.do_deed(edit self, deed: Deed) {
  @season.visit(@season.wearable(@outfit), deed)
  @is_reading = true
}

pub fn Progress.enter_ball(edit self) {
  // The ball is the very season that the cloakroom rehearsed.
  claim if succeeds {
    @season == rehearse(old @season, (old @season).wearable(@outfit))
  }

  @season.enter_ball(@season.wearable(@outfit))
  @arrivals_seen = 0
}

pub fn Progress.next_arrival(edit self) {
  if @arrivals_seen < celebrities.size { @arrivals_seen += 1 }
  collect(edit @pearls, @season, @arrivals_seen)
}

fn collect(edit won: Set<Pearl>, season: Season, arrivals_seen: u8) {
  claim every pearl: Pearl {
    won.has(pearl) == ((old won).has(pearl) or is_won_at(season, arrivals_seen, pearl))
  }

  if arrivals_seen < celebrities.size { return }
  for pearl in pearls_earned(season) { won.add(pearl) }
}

// Goes back to just before the last choice, in the same place and outfit.
pub fn Progress.turn_back(edit self) {
  if @season.ball_outfit is none and @season.visits.last() is some(visit) {
    (@place, @outfit) = (visit.deed.place, visit.outfit)
  }

  @season.turn_back()
  @is_reading = false
}

// Strikes out a visit, and goes back to its place and outfit.
pub fn Progress.strike(edit self, tide: Tide) {
  spec at = Int(tide)
  claim @pearls == old @pearls
  claim succeeds == (at < old @season.visits.size and (old @season).relying_on(tide).is_empty())
  claim if fails { identical(self, old self) }

  // The neighbors believe just what they would in a season that only ever had the other visits.
  claim every fresh: Season {
    if is_remainder(old @season, at, fresh) { succeeds and memories(@season) == memories(fresh) }
  }

  // The player is dressing for a free tide, and has lost no piece of the struck visit's outfit.
  claim if succeeds {
    was = (old @season).visits[at]
    is_remainder(old @season, at, @season)
      and @season.tide() is not none
      and not @is_reading
      and @place == was.deed.place
      and @season.wearable(@outfit) == was.outfit
  }

  // Nobody is left remembering the deed, and nothing stops it being done again.
  claim if succeeds {
    deed = (old @season).visits[at].deed
    not @season.has_done(deed) and every memory in memories(@season) { memory.deed != deed }
  }

  struck = @season.strike(tide)
  (@place, @outfit) = (struck.deed.place, struck.outfit)
  @is_reading = false
}

// Leaves the season in play for a new one, unless that isn't open.
pub fn Progress.start(edit self, ball: Ball) {
  claim if is_open(@pearls, ball) {
    @season.ball == ball and @season.visits.is_empty() and @outfit == Outfit {}
  } else {
    identical(self, old self)
  }

  if not is_open(@pearls, ball) { return }
  self = Progress { has_begun: true, season: Season(ball), pearls: @pearls }
}

// Gives the game back any pearls that it had lost, and that the strongbox kept.
pub fn Progress.restore_pearls(edit self, kept: Set<Pearl>) {
  claim every pearl: Pearl {
    @pearls.has(pearl) == ((old @pearls).has(pearl) or kept.has(pearl))
  }

  claim self == Progress { ..old self, pearls: @pearls }

  @pearls.add_all(kept)
}

// What a save says, which may break the rules. One from before there were pearls lists none.
pub data Save {
  has_begun: Bool = false,
  season: Season = Season(:reef),
  place: Place = :bakery,
  outfit: Outfit = Outfit {},
  is_reading: Bool = false,
  arrivals_seen: u8 = 0,
  pearls: Set<Pearl> = Set(),
}

pub Save is Json
pub Progress is Json

pub Progress is StandIn {
  fn stand_in(self) -> Save {
    Save {
      has_begun: @has_begun,
      season: @season,
      place: @place,
      outfit: @outfit,
      is_reading: @is_reading,
      arrivals_seen: @arrivals_seen,
      pearls: @pearls,
    }
  }

  fn from_stand_in(take save: Save) -> Progress? {
    claim (result is not none) == is_open(old save.pearls, old save.season.ball)

    // A save keeps its pearls, and gains only those of the vote that it's at.
    claim if result is some(loaded) {
      loaded.season == old save.season and every pearl: Pearl {
        loaded.pearls.has(pearl)
          == ((old save.pearls).has(pearl)
            or is_won_at(old save.season, old save.arrivals_seen, pearl))
      }
    }

    if not is_open(save.pearls, save.season.ball) { return none }
    collect(edit save.pearls, save.season, save.arrivals_seen)
    Save { has_begun, season, place, outfit, is_reading, arrivals_seen, pearls } = take save
    Progress { has_begun, season, place, outfit, is_reading, arrivals_seen, pearls }
  }
}

// Loading a saved game gives the same game, pearls and all.
pub proof fn loads_as_saved(progress: Progress) {
  claim Progress.from_stand_in(progress.stand_in()) == progress
}
