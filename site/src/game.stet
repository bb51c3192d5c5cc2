// The game in progress. The views read it here, and change it only through these functions.
import ./rules/citizens { celebrities }
import ./rules/deeds { Deed, Place }
import ./rules/season { Season }
import ./rules/wardrobe { Outfit, Piece, Slot }

pub var season = Season()
pub var place = Place.bakery
var chosen = Outfit {}

// Whether the story of the latest visit is still on the screen.
pub var is_reading = false

var arrivals_seen = 0

// The original who is making an entrance, until they've all been seen.
pub live arriving = celebrities.get(@arrivals_seen)

// Turning back the tide can take away a piece that the player had chosen.
pub live outfit = @season.wearable(@chosen)

// The tide that's on the screen, or none at the ball.
pub live current_tide = if @is_reading { @season.visits.last()?.tide } else { @season.tide() }

pub fn put_on(piece: Piece) { @chosen = @outfit.wearing(piece) }

pub fn take_off(slot: Slot) { @chosen = @outfit.without(slot) }

pub fn choose_place(next: Place) { @place = next }

pub fn do_deed(deed: Deed) {
  @season.visit(@outfit, deed) catch _ { return }
  @is_reading = true
}

pub fn read_on() { @is_reading = false }

pub fn enter_ball() {
  @season.enter_ball(@outfit) catch _ { return }
  @arrivals_seen = 0
}

pub fn next_arrival() { @arrivals_seen += 1 }

// Goes back to just before the last choice, in the same place and outfit.
pub fn turn_back() {
  if @season.ball_outfit is not none { return @season.turn_back() }
  visit = copy @season.visits.last() else return
  @season.turn_back()
  (@place, @chosen, @is_reading) = (visit.deed.place, visit.outfit, false)
}

pub fn start_over() {
  (@season, @place, @chosen, @is_reading) = (Season(), :bakery, Outfit {}, false)
}
