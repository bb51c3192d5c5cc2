// Each season's errand. No heart or vote looks at it.
import ./citizens { Identity, celebrities }
import ./hearts { reputation, worth }
import ./memories { memories }
import ./originals { fate, pieces_owed }
import ./season { Season }
import ./wardrobe { Outfit }

// An errand is judged after the ball's evidence, so none is done until the crab has gone in.
pub fn is_errand_done(season: Season) -> Bool {
  claim result == (season.ball_outfit is not none and is_as_asked(season))

  // No errand is done by a crab who has left nothing on any original.
  claim if result {
    any memory in memories(season) { memory.credited_to() != :you }
  }

  outfit = season.ball_outfit else return false
  match season.ball {
    :reef => fate(season, :admiral) == :disgraced
    :scandal => celebrities.count(it => fate(season, it) == :disgraced) >= 3
    :treasury => fate(season, :taxman) == :adored and reputation(season, :taxman) >= 5
    :bare => outfit.pieces().is_empty() and fate(season, :duchess) == :talked_about
    :costume => pieces_owed(season, :admiral).has(:pom_poms)
  }
}

// The errands again, in terms of what the neighbors remember, and not by way of the fates.
spec fn is_as_asked(season: Season) -> Bool {
  match season.ball {
    :reef => has_only_blame(season, :admiral)
    :scandal => Identity.all.count(it => it != :you and has_only_blame(season, it)) > 2
    :treasury => has_thanks(season, :taxman)
      and not has_blame(season, :taxman)
      and reputation(season, :taxman) > 4
    :bare => season.ball_outfit == Outfit {}
      and has_thanks(season, :duchess)
      and has_blame(season, :duchess)
    :costume => any memory in memories(season) {
      memory.credited_to() == :admiral and memory.deed.kind == :promise(:pom_poms)
    }
  }
}

spec fn has_only_blame(season: Season, original: Identity) -> Bool {
  has_blame(season, original) and not has_thanks(season, original)
}

spec fn has_thanks(season: Season, original: Identity) -> Bool {
  any memory in memories(season) {
    memory.credited_to() == original and worth(season, memory) > 0
  }
}

spec fn has_blame(season: Season, original: Identity) -> Bool {
  any memory in memories(season) {
    memory.credited_to() == original and worth(season, memory) < 0
  }
}
