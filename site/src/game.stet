// The game in progress. The views read it here, and change it only through these functions.
import ./rules/deeds { Place }
import ./rules/season { Season }
import ./rules/wardrobe { Outfit, Piece, Slot }

pub var season = Season()
pub var outfit = Outfit {}
pub var place = Place.bakery

pub fn put_on(piece: Piece) { @outfit = @outfit.wearing(piece) }

pub fn take_off(slot: Slot) { @outfit = @outfit.without(slot) }

pub fn choose_place(chosen: Place) { @place = chosen }
