// Who lives on the reef, and how a neighbor decides who has come in.
import ./senses { Point, Sense, distance, point }
import ./wardrobe { Outfit, Piece }

// Everyone that the crab can be taken for, from the most famous to the least.
pub table Identity | label: Str    | color: Point  | outline: Point | smell: Point {
  admiral          | "the Admiral" | point(3, 0)   | point(2, 3)    | point(-1, 3)
  duchess          | "the Duchess" | point(1, -3)  | point(2, -3)   | point(3, -1)
  bishop           | "the Bishop"  | point(1, 3)   | point(-2, 3)   | point(2, 2)
  diva             | "the Diva"    | point(-2, -2) | point(3, 0)    | point(0, -3)
  taxman           | "the Taxman"  | point(-3, 1)  | point(-3, -2)  | point(-3, 0)
  you              | "you"         | point(0, 0)   | point(0, 0)    | point(0, 0)
}

pub const celebrities: List<Identity> = [:admiral, :duchess, :bishop, :diva, :taxman]

// The claims about ties go by the table's order, and the arrivals at the ball by this list's.
claim Identity.all[..] == celebrities + [:you]

pub fn Identity.position(self, sense: Sense) -> Point {
  match sense {
    :color => @color
    :outline => @outline
    :smell => @smell
  }
}

pub table Neighbor | label: Str | sense: Sense | has_met: (Identity, Identity, Identity) {
  polly            | "Polly"    | :color       | (:admiral, :duchess, :bishop)
  otto             | "Otto"     | :outline     | (:admiral, :diva, :taxman)
  maureen          | "Maureen"  | :smell       | (:admiral, :bishop, :taxman)
  pablo            | "Pablo"    | :color       | (:admiral, :duchess, :taxman)
  shelley          | "Shelley"  | :outline     | (:duchess, :bishop, :diva)
  finn             | "Finn"     | :smell       | (:duchess, :diva, :taxman)
}

// Each neighbor knows three of the celebrities, and you.
pub fn Neighbor.knows(self, identity: Identity) -> Bool {
  (first, second, third) = @has_met
  identity == first or identity == second or identity == third or identity == :you
}

claim every neighbor: Neighbor {
  neighbor.knows(:you) and celebrities.count(it => neighbor.knows(it)) == 3
}

pub fn Neighbor.acquaintances(self) -> List<Identity> {
  claim every identity: Identity { result.has(identity) == @knows(identity) }

  Identity.all.filter(identity => @knows(identity))
}

// Who the neighbor thinks of, on meeting someone at this spot on its chart.
pub fn Neighbor.closest_to(self, spot: Point) -> Identity {
  claim @knows(result)
  claim every other: Identity {
    if @knows(other) { @gap(spot, result) <= @gap(spot, other) }
  }

  // A tie goes to the more famous.
  claim every other: Identity {
    if @knows(other) and @gap(spot, other) == @gap(spot, result) { Int(result) <= Int(other) }
  }

  (first, second, third) = @has_met
  @closer(spot, @closer(spot, @closer(spot, first, second), third), :you)
}

fn Neighbor.closer(self, spot: Point, famous: Identity, other: Identity) -> Identity {
  if @gap(spot, other) < @gap(spot, famous) { other } else { famous }
}

fn Neighbor.gap(self, spot: Point, identity: Identity) -> Int {
  distance(spot, identity.position(@sense))
}

// Who the neighbor takes a crab in this outfit for.
pub fn Neighbor.recognize(self, outfit: Outfit) -> Identity {
  claim @knows(result)
  claim every other: Identity {
    if @knows(other) {
      unlikeness(@sense, outfit, result) <= unlikeness(@sense, outfit, other)
    }
  }

  claim every other: Identity {
    if @knows(other) and Int(other) < Int(result) {
      unlikeness(@sense, outfit, result) < unlikeness(@sense, outfit, other)
    }
  }

  @closest_to(outfit.position(@sense))
}

// How unlike someone an outfit seems to one sense. This is worked out afresh from the tables, so
// that the claims above don't share a mistake with the code's own sums.
spec fn unlikeness(sense: Sense, outfit: Outfit, identity: Identity) -> Int {
  head = pull(sense, outfit.head)
  back = pull(sense, outfit.back)
  claws = pull(sense, outfit.claws)
  goal = match sense {
    :color => identity.color
    :outline => identity.outline
    :smell => identity.smell
  }

  across = head.x + back.x + claws.x - goal.x
  along = head.y + back.y + claws.y - goal.y
  across * across + along * along
}

spec fn pull(sense: Sense, worn: Piece?) -> Point {
  piece = worn else return point(0, 0)
  match sense {
    :color => piece.color
    :outline => piece.outline
    :smell => piece.smell
  }
}

// What a neighbor can't sense makes no difference to it.
pub proof fn only_one_sense_matters(neighbor: Neighbor, a: Outfit, b: Outfit) {
  claim if a.position(neighbor.sense) == b.position(neighbor.sense) {
    neighbor.recognize(a) == neighbor.recognize(b)
  }
}

// Nobody is mistaken about a bare crab, or about a celebrity whom they know.
pub proof fn originals_are_recognized(neighbor: Neighbor, identity: Identity) {
  claim neighbor.recognize(Outfit {}) == :you
  claim if neighbor.knows(identity) {
    neighbor.closest_to(identity.position(neighbor.sense)) == identity
  }
}
