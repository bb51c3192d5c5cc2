// One visit: whether it's allowed, and who sees through the disguise.
import ./citizens { Identity, Neighbor }
import ./deeds { Deed, Place }
import ./wardrobe { Outfit, Piece, Slot }

// The crab makes one visit on each tide. So does one of the real celebrities, who walks in just
// after whatever the crab has done there.
pub table Tide | label: Str    | caller: Identity | calls_at: Place {
  first        | "First tide"  | :admiral         | :bakery
  second       | "Second tide" | :bishop          | :bandstand
  third        | "Third tide"  | :taxman          | :post_office
  fourth       | "Fourth tide" | :diva            | :clinic
  fifth        | "Last tide"   | :duchess         | :studio
}

// Each original calls once, at a place where someone can take the crab for them.
claim every identity: Identity {
  Tide.all.count(it => it.caller == identity) == if identity == :you { 0 } else { 1 }
}

claim every tide: Tide {
  tide.calls_at.host.knows(tide.caller) or tide.calls_at.onlooker.knows(tide.caller)
}

pub data Visit { tide: Tide, outfit: Outfit, deed: Deed }

// What gave a disguise away: a piece that came loose, or the original in the same room.
pub type Evidence = slip(tide: Tide, piece: Piece) | double(tide: Tide) | double_at_ball

pub fn Visit.is_allowed(self) -> Bool {
  claim result == (@deed.needs is none or @deed.needs == @deed.place.host.recognize(@outfit))

  needed = @deed.needs else return true
  @deed.place.host.recognize(@outfit) == needed
}

// The slot whose piece comes loose during the deed. A bare slot has nothing to lose.
pub fn Visit.loose_slot(self) -> Slot? {
  claim every slot: Slot {
    (result == slot) == (@deed.shakes == slot and @outfit.at(slot) is not none)
  }

  slot = try @deed.shakes
  if @outfit.at(slot) is none { none } else { slot }
}

// The evidence, if the neighbor sees any on this visit, that whoever it took the crab for is a
// disguise.
pub fn Visit.evidence_for(self, neighbor: Neighbor) -> Evidence? {
  claim (result is not none) == reveals(self, neighbor, neighbor.recognize(@outfit))
  claim if result is some(evidence) { evidence == reason(self, neighbor) }

  seeming = neighbor.recognize(@outfit)
  if not @deed.place.has(neighbor) or seeming == :you { return none }
  if @deed.shakes is some(slot) and @outfit.at(slot) is some(piece) {
    if neighbor.recognize(@outfit.without(slot)) != seeming { return :slip(@tide, piece) }
  }

  if @tide.calls_at == @deed.place and @tide.caller == seeming { :double(@tide) } else { none }
}

// The rule for evidence. A neighbor has to be there, and to be taking the crab for the celebrity.
// Then either the crab turns into someone else before its eyes, or there are two of them.
pub spec fn reveals(visit: Visit, neighbor: Neighbor, celebrity: Identity) -> Bool {
  place = visit.deed.place
  is_there = place.host == neighbor or place.onlooker == neighbor
  is_fooled = celebrity != :you and neighbor.recognize(visit.outfit) == celebrity
  sees_change =
    visit.deed.shakes is some(slot) and neighbor.recognize(visit.outfit.without(slot)) != celebrity
  sees_two = visit.tide.calls_at == place and visit.tide.caller == celebrity
  is_there and is_fooled and (sees_change or sees_two)
}

// What to name as the evidence on a visit that has some. A piece comes loose before the original
// walks in, so if the neighbor sees both, it's the piece.
pub spec fn reason(visit: Visit, neighbor: Neighbor) -> Evidence {
  if visit.deed.shakes is some(slot)
      and visit.outfit.at(slot) is some(piece)
      and neighbor.recognize(visit.outfit.without(slot)) != neighbor.recognize(visit.outfit) {
    return :slip(visit.tide, piece)
  }

  :double(visit.tide)
}
