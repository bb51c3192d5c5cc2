// The five seasons, each named for its ball, and where the originals call during each.
import ./citizens { Identity }
import ./deeds { Place }

// A Ball is one of the five seasons that the player chooses from, and a Season is one play of it.
// Saves use the same two words, as in {"season":{"ball":"reef"}}.
pub table Ball | label: Str {
  reef         | "Reef Ball"
  scandal      | "Scandal Ball"
  treasury     | "Treasury Ball"
  bare         | "Bare Ball"
  costume      | "Costume Ball"
}

pub fn Ball.previous(self) -> Ball? { Ball.all.get(Int(self) - 1) }

pub fn Ball.next(self) -> Ball? { Ball.all.get(Int(self) + 1) }

// The crab makes one visit on each tide. So does one of the real celebrities, who walks in just
// after whatever the crab has done there.
pub table Tide | label: Str {
  first        | "First tide"
  second       | "Second tide"
  third        | "Third tide"
  fourth       | "Fourth tide"
  fifth        | "Last tide"
}

table timetable(ball: Ball, tide: Tide) -> (Identity, Place) {
  :reef     | :first  => (:admiral, :bakery)
  :reef     | :second => (:bishop, :bandstand)
  :reef     | :third  => (:taxman, :post_office)
  :reef     | :fourth => (:diva, :clinic)
  :reef     | :fifth  => (:duchess, :studio)
  :scandal  | :first  => (:bishop, :tavern)
  :scandal  | :second => (:diva, :studio)
  :scandal  | :third  => (:taxman, :clinic)
  :scandal  | :fourth => (:duchess, :bandstand)
  :scandal  | :fifth  => (:admiral, :post_office)
  :treasury | :first  => (:duchess, :clinic)
  :treasury | :second => (:taxman, :tavern)
  :treasury | :third  => (:admiral, :studio)
  :treasury | :fourth => (:bishop, :bakery)
  :treasury | :fifth  => (:diva, :bandstand)
  :bare     | :first  => (:taxman, :studio)
  :bare     | :second => (:duchess, :bandstand)
  :bare     | :third  => (:bishop, :bakery)
  :bare     | :fourth => (:admiral, :post_office)
  :bare     | :fifth  => (:diva, :clinic)
  :costume  | :first  => (:diva, :post_office)
  :costume  | :second => (:admiral, :tavern)
  :costume  | :third  => (:duchess, :bakery)
  :costume  | :fourth => (:taxman, :studio)
  :costume  | :fifth  => (:bishop, :bandstand)
}

pub fn Ball.caller(self, tide: Tide) -> Identity { timetable(self, tide).0 }

pub fn Ball.calls_at(self, tide: Tide) -> Place { timetable(self, tide).1 }

// In each season, each original calls once, at a place where someone can take the crab for them.
claim every ball: Ball {
  every identity: Identity {
    Tide.all.count(it => ball.caller(it) == identity) == if identity == :you { 0 } else { 1 }
  }
}

claim every ball: Ball {
  every tide: Tide {
    place = ball.calls_at(tide)
    place.host.knows(ball.caller(tide)) or place.onlooker.knows(ball.caller(tide))
  }
}
