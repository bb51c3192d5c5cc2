// One visit: whether it's allowed, and who sees through the disguise.
import ./calendar { Ball, Tide }
import ./citizens { Identity, Neighbor }
import ./deeds { Deed }
import ./wardrobe { Outfit, Piece, Slot }

pub data Visit { tide: Tide, outfit: Outfit, deed: Deed }

// What gave a disguise away: a piece that came loose, or the original in the same room.
pub type Evidence = slip(tide: Tide, piece: Piece) | double(tide: Tide) | double_at_ball

pub fn Visit.is_allowed(self) -> Bool {
  claim result == (@deed.needs is none or @deed.needs == @deed.place.host.recognize(@outfit))

  needed = @deed.needs else return true
  @deed.place.host.recognize(@outfit) == needed
}

// The slot whose piece comes loose during the deed. A bare slot has nothing to lose.
pub fn Visit.loose_slot(self) -> Slot? {
  claim every slot: Slot {
    (result == slot) == (@deed.shakes == slot and @outfit.at(slot) is not none)
  }

  slot = try @deed.shakes
  if @outfit.at(slot) is none { none } else { slot }
}

// The evidence, if the neighbor sees any on this visit, that whoever it took the crab for is a
// disguise.
pub fn Visit.evidence_for(self, ball: Ball, neighbor: Neighbor) -> Evidence? {
  claim (result is not none) == reveals(ball, self, neighbor, neighbor.recognize(@outfit))
  claim if result is some(evidence) { evidence == reason(self, neighbor) }

  seeming = neighbor.recognize(@outfit)
  if not @deed.place.has(neighbor) or seeming == :you { return none }
  if @deed.shakes is some(slot) and @outfit.at(slot) is some(piece) {
    if neighbor.recognize(@outfit.without(slot)) != seeming { return :slip(@tide, piece) }
  }

  sees_two = ball.calls_at(@tide) == @deed.place and ball.caller(@tide) == seeming
  if sees_two { :double(@tide) } else { none }
}

// The rule for evidence. A neighbor has to be there, and to be taking the crab for the celebrity.
// Then either the crab turns into someone else before its eyes, or there are two of them.
pub spec fn reveals(ball: Ball, visit: Visit, neighbor: Neighbor, celebrity: Identity) -> Bool {
  place = visit.deed.place
  is_there = place.host == neighbor or place.onlooker == neighbor
  is_fooled = celebrity != :you and neighbor.recognize(visit.outfit) == celebrity
  sees_change =
    visit.deed.shakes is some(slot) and neighbor.recognize(visit.outfit.without(slot)) != celebrity
  sees_two = ball.calls_at(visit.tide) == place and ball.caller(visit.tide) == celebrity
  is_there and is_fooled and (sees_change or sees_two)
}

// What to name as the evidence on a visit that has some. A piece comes loose before the original
// walks in, so if the neighbor sees both, it's the piece.
pub spec fn reason(visit: Visit, neighbor: Neighbor) -> Evidence {
  if visit.deed.shakes is some(slot)
      and visit.outfit.at(slot) is some(piece)
      and neighbor.recognize(visit.outfit.without(slot)) != neighbor.recognize(visit.outfit) {
    return :slip(visit.tide, piece)
  }

  :double(visit.tide)
}
