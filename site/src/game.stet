// The game in progress. The views read it here, and change it only through these functions.
import ./rules/deeds { Deed, Place }
import ./rules/season { Season }
import ./rules/wardrobe { Outfit, Piece, Slot }

pub var season = Season()
pub var place = Place.bakery
var chosen = Outfit {}

// Whether the story of the latest visit is still on the screen.
pub var is_reading = false

// Turning back the tide can take away a piece that the player had chosen.
pub live outfit = @season.wearable(@chosen)

pub fn put_on(piece: Piece) { @chosen = @outfit.wearing(piece) }

pub fn take_off(slot: Slot) { @chosen = @outfit.without(slot) }

pub fn choose_place(next: Place) { @place = next }

pub fn do_deed(deed: Deed) {
  @season.visit(@outfit, deed) catch _ { return }
  @is_reading = true
}

pub fn read_on() { @is_reading = false }
