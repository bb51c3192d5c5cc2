// The things that a crab can wear, and how they change the way it seems.
import ./senses { Point, Sense, point }

pub table Slot | label: Str {
  head         | "Head"
  back         | "Back"
  claws        | "Claws"
}

// A piece's three points say how far it moves its wearer on each sense's chart.
pub table Piece | label: Str | slot: Slot | is_starter: Bool | color: Point | outline: Point
    | smell: Point {
  fire_sponge   | "Fire sponge"   | :head  | true  | point(2, 0)   | point(1, 2)   | point(0, 1)
  tube_sponge   | "Tube sponge"   | :head  | true  | point(0, 2)   | point(-1, 2)  | point(1, 0)
  sea_lettuce   | "Sea lettuce"   | :head  | true  | point(-2, 0)  | point(-1, -1) | point(0, -1)
  sugar_kelp    | "Sugar kelp"    | :head  | false | point(1, -1)  | point(-2, 0)  | point(2, 0)
  urchin        | "Urchin"        | :head  | false | point(0, -2)  | point(2, 0)   | point(-1, 0)
  staghorn      | "Staghorn"      | :back  | true  | point(1, 1)   | point(2, 0)   | point(-1, 0)
  kelp_cloak    | "Kelp cloak"    | :back  | true  | point(-1, 0)  | point(-2, -1) | point(-2, 0)
  violet_frill  | "Violet frill"  | :back  | true  | point(0, -2)  | point(1, -2)  | point(2, 0)
  barrel_sponge | "Barrel sponge" | :back  | false | point(-1, -2) | point(-1, 2)  | point(0, -1)
  smoked_wrack  | "Smoked wrack"  | :back  | false | point(0, 1)   | point(0, -2)  | point(0, 2)
  pom_poms      | "Pom-poms"      | :claws | true  | point(1, -1)  | point(1, 0)   | point(1, 0)
  sea_mint      | "Sea mint"      | :claws | true  | point(-1, 0)  | point(0, 1)   | point(0, -2)
  vent_stones   | "Vent stones"   | :claws | true  | point(1, 0)   | point(0, 0)   | point(0, 2)
  gilded_weed   | "Gilded weed"   | :claws | false | point(0, 2)   | point(1, 0)   | point(-1, 1)
  sand_dollars  | "Sand dollars"  | :claws | false | point(0, 1)   | point(-1, -1) | point(-1, 0)
}

pub fn Piece.shift(self, sense: Sense) -> Point {
  match sense {
    :color => @color
    :outline => @outline
    :smell => @smell
  }
}

pub data Outfit { head: Piece? = none, back: Piece? = none, claws: Piece? = none }
  where fits(head, :head) and fits(back, :back) and fits(claws, :claws)

fn fits(worn: Piece?, slot: Slot) -> Bool {
  piece = worn else return true
  piece.slot == slot
}

// The claims on dressing all look at an outfit through this, so it has one of its own.
pub fn Outfit.at(self, slot: Slot) -> Piece? {
  claim every piece: Piece {
    (result == piece)
      == (piece.slot == slot and (@head == piece or @back == piece or @claws == piece))
  }

  match slot {
    :head => @head
    :back => @back
    :claws => @claws
  }
}

pub fn Outfit.has(self, piece: Piece) -> Bool { @at(piece.slot) == piece }

pub fn Outfit.pieces(self) -> List<Piece> {
  claim every piece: Piece {
    result.has(piece) == (@head == piece or @back == piece or @claws == piece)
  }

  Slot.all.filter_map(slot => @at(slot))
}

// The piece takes the place of whatever was in its slot.
pub fn Outfit.wearing(self, piece: Piece) -> Outfit {
  claim every slot: Slot {
    result.at(slot) == if slot == piece.slot { piece } else { @at(slot) }
  }

  match piece.slot {
    :head => Outfit { ..self, head: piece }
    :back => Outfit { ..self, back: piece }
    :claws => Outfit { ..self, claws: piece }
  }
}

pub fn Outfit.without(self, bared: Slot) -> Outfit {
  claim every slot: Slot {
    result.at(slot) == if slot == bared { none } else { @at(slot) }
  }

  match bared {
    :head => Outfit { ..self, head: none }
    :back => Outfit { ..self, back: none }
    :claws => Outfit { ..self, claws: none }
  }
}

// Where a crab in this outfit is on one sense's chart. No outfit takes it off the edge.
pub fn Outfit.position(self, sense: Sense) -> Point {
  (head, back, claws) = (shift_of(@head, sense), shift_of(@back, sense), shift_of(@claws, sense))
  point(head.x + back.x + claws.x, head.y + back.y + claws.y)
}

fn shift_of(worn: Piece?, sense: Sense) -> Point { worn?.shift(sense) else point(0, 0) }
