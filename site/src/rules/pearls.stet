// The pearls that a play earns, and the seasons that they open.
import ./calendar { Ball }
import ./errands { is_errand_done }
import ./season { Season }
import ./votes { ending, votes }

pub const pearls_to_open = 2
pub const pearl_count = Ball.all.size * Prize.all.size

pub table Prize | label: Str {
  invited       | "Invited"
  errand        | "Errand"
  honor         | "Honor"
}

pub data Pearl { ball: Ball, prize: Prize }

// Every pearl that this play earns, whether or not it has been won before.
pub fn pearls_earned(season: Season) -> List<Pearl> {
  claim every pearl: Pearl { result.has(pearl) == deserves(season, pearl) }

  Prize.all.filter(it => earns(season, it)).map(prize => Pearl { ball: season.ball, prize })
}

fn earns(season: Season, prize: Prize) -> Bool {
  if season.ball_outfit is none { return false }
  match prize {
    :invited => ending(season) != :turned_away
    :errand => ending(season) != :turned_away and is_errand_done(season)
    :honor => ending(season) == :guest_of_honor
  }
}

// The rule for a pearl, with its numbers spelled out.
pub spec fn deserves(season: Season, pearl: Pearl) -> Bool {
  pearl.ball == season.ball
    and season.ball_outfit is not none
    and votes(season) >= 4
    and (pearl.prize != :errand or is_errand_done(season))
    and (pearl.prize != :honor or votes(season) == 6)
}

fn count_won(won: Set<Pearl>, ball: Ball) -> Int {
  Prize.all.count(prize => won.has(Pearl { ball, prize }))
}

pub fn total_won(won: Set<Pearl>) -> Int {
  claim 0 <= result <= 15
  claim (result == pearl_count) == every pearl: Pearl { won.has(pearl) }

  Ball.all.sum(ball => count_won(won, ball))
}

pub fn is_open(won: Set<Pearl>, ball: Ball) -> Bool {
  claim result == match ball {
    :reef => true
    :scandal => has_two(won, :reef)
    :treasury => has_two(won, :scandal)
    :bare => has_two(won, :treasury)
    :costume => has_two(won, :bare)
  }

  count_won(won, ball.previous() else return true) >= pearls_to_open
}

spec fn has_two(won: Set<Pearl>, ball: Ball) -> Bool {
  any one: Prize {
    any other: Prize {
      one != other and won.has(Pearl { ball, prize: one }) and won.has(Pearl { ball, prize: other })
    }
  }
}
