// The places that the crab can visit, and what it can do there.
import ./citizens { Identity, Neighbor }
import ./wardrobe { Piece, Slot }

// The two neighbors in a place never share a sense, so they can disagree about a visitor.
pub table Place | label: Str    | host: Neighbor | onlooker: Neighbor {
  bakery        | "Bakery"      | :polly         | :otto
  post_office   | "Post Office" | :otto          | :maureen
  tavern        | "Tavern"      | :maureen       | :pablo
  studio        | "Studio"      | :pablo         | :shelley
  bandstand     | "Bandstand"   | :shelley       | :finn
  clinic        | "Clinic"      | :finn          | :polly
}

claim every place: Place { place.host.sense != place.onlooker.sense }

// A neighbor's standing is shown on the tab of the place that it hosts. It looks on at one other.
claim every neighbor: Neighbor {
  Place.all.count(it => it.host == neighbor) == 1
    and Place.all.count(it => it.onlooker == neighbor) == 1
}

pub fn Place.has(self, neighbor: Neighbor) -> Bool {
  claim result == @witnesses().has(neighbor)

  neighbor == @host or neighbor == @onlooker
}

pub fn Place.witnesses(self) -> List<Neighbor> { [@host, @onlooker] }

pub fn Place.deeds(self) -> List<Deed> {
  // Every deed has a card, in its own place and no other.
  claim every deed: Deed { result.has(deed) == (deed.place == self) }

  Deed.all.filter(deed => deed.place == self)
}

// A promise is to wear a piece at the ball. The crab comes away from a blunder with a new piece.
pub type Kind = favor | promise(owed: Piece) | blunder(loot: Piece)

// The host allows a deed only to whoever it `needs`. `hearts` has what the host and the onlooker
// think of it, and `shakes` is the slot whose piece it knocks loose for a moment.
pub table Deed   | place: Place | needs: Identity? | kind: Kind               | hearts: (Int, Int) | shakes: Slot? {
  order_queue    | :bakery      | :admiral         | :favor                   | (2, -2)            | none
  model_icing    | :bakery      | :duchess         | :promise(:sugar_kelp)    | (2, 2)             | none
  bless_dough    | :bakery      | :bishop          | :favor                   | (2, -1)            | :head
  sweep_crumbs   | :bakery      | none             | :favor                   | (1, 0)             | none
  climb_cake     | :bakery      | none             | :blunder(:sugar_kelp)    | (-3, 2)            | none
  escort_mail    | :post_office | :admiral         | :promise(:staghorn)      | (2, 2)             | none
  sign_fan_mail  | :post_office | :diva            | :favor                   | (2, -1)            | :back
  untax_ink      | :post_office | :taxman          | :favor                   | (3, -2)            | none
  lick_stamps    | :post_office | none             | :favor                   | (1, 0)             | none
  read_postcards | :post_office | none             | :blunder(:barrel_sponge) | (-3, 1)            | none
  stop_brawl     | :tavern      | :admiral         | :favor                   | (2, -1)            | :claws
  hold_wedding   | :tavern      | :bishop          | :promise(:tube_sponge)   | (2, 2)             | none
  lose_accounts  | :tavern      | :taxman          | :favor                   | (3, -2)            | none
  wash_glasses   | :tavern      | none             | :favor                   | (1, 0)             | none
  skip_bill      | :tavern      | none             | :blunder(:smoked_wrack)  | (-3, 2)            | none
  pose           | :studio      | :admiral         | :favor                   | (3, -2)            | none
  declare_genius | :studio      | :duchess         | :favor                   | (2, -1)            | :back
  fund_arts      | :studio      | :taxman          | :promise(:sand_dollars)  | (2, 2)             | none
  rinse_brushes  | :studio      | none             | :favor                   | (1, 0)             | none
  cross_painting | :studio      | none             | :blunder(:gilded_weed)   | (-3, 1)            | none
  demand_encore  | :bandstand   | :duchess         | :favor                   | (2, -1)            | none
  lend_bells     | :bandstand   | :bishop          | :favor                   | (3, -2)            | none
  sing_aria      | :bandstand   | :diva            | :promise(:violet_frill)  | (2, 2)             | none
  turn_pages     | :bandstand   | none             | :favor                   | (1, 0)             | none
  enter_tuba     | :bandstand   | none             | :blunder(:sand_dollars)  | (-3, 2)            | none
  lead_exercises | :clinic      | :duchess         | :promise(:pom_poms)      | (2, 2)             | none
  sing_lullaby   | :clinic      | :diva            | :favor                   | (2, -1)            | none
  cure_hiccups   | :clinic      | :taxman          | :favor                   | (2, -2)            | :back
  roll_bandages  | :clinic      | none             | :favor                   | (1, 0)             | none
  swap_charts    | :clinic      | none             | :blunder(:urchin)        | (-3, 1)            | none
}

// No deed waits for a celebrity whom its host has never met.
claim every deed: Deed {
  if deed.needs is some(identity) { deed.place.host.knows(identity) }
}

// A card has one line of small print, so a promise or a blunder couldn't warn of a loose piece.
claim every deed: Deed { deed.shakes is none or deed.kind is :favor }

// Any crab can come by any piece, so no promise is impossible to keep from the start.
claim every piece: Piece {
  piece.is_starter or any deed: Deed { deed.kind == :blunder(piece) and deed.needs is none }
}

// What a neighbor who was there thinks of the deed.
pub fn Deed.hearts_from(self, witness: Neighbor) -> Int {
  if witness == @place.host { @hearts.0 } else { @hearts.1 }
}
