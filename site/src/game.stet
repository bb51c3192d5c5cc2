// The game in progress, which is saved in the browser and is the same in every tab. The views read
// it here, and change it only through these functions.
import widgets/dialog
import ./rules/calendar { Ball, Tide }
import ./rules/citizens { celebrities }
import ./rules/deeds { Deed, Place }
import ./rules/progress { Progress }
import ./rules/wardrobe { Piece, Slot }
import ./saving

live saved = saving.progress.value

pub live is_save_unreadable = saving.progress.is_unreadable
pub live has_begun = @saved.has_begun
pub live season = @saved.season
pub live ball = @season.ball
pub live pearls = @saved.pearls.union(saving.strongbox_pearls)
pub live place = @saved.place
pub live outfit = @season.wearable(@saved.outfit)

// The visit whose story is being told.
pub live latest_visit = if @saved.is_reading { @season.visits.last() } else { none }

// The tide that's on the screen, or none at the ball.
pub live current_tide = if @latest_visit is some(visit) { some(visit.tide) } else { @season.tide() }

// The original who is making an entrance, until they've all been seen.
pub live arriving = celebrities.get(@saved.arrivals_seen)

// A tab can miss another's saves, as when it's frozen. What the player chose there was meant for a
// game that has gone, so all that it does is bring the tab up to date.
fn change<E>(make_change: pure fn(edit Progress) fails E) fails E {
  (shown, kept) = (@saved, saving.strongbox_pearls)
  saving.progress.change(it => if it == shown {
    it.restore_pearls(kept)
    make_change(edit it)
  })

  saving.fill_strongbox()
}

pub fn begin() { change(it => it.has_begun = true) }

pub fn put_on(piece: Piece) { change(it => it.outfit = it.outfit.wearing(piece)) }

pub fn take_off(slot: Slot) { change(it => it.outfit = it.outfit.without(slot)) }

pub fn choose_place(next: Place) { change(it => it.place = next) }

// The page offers only what the rules allow, so only a bug can make this, `enter_ball` or
// `strike` fail.
pub fn do_deed(deed: Deed) { change(it => it.do_deed(deed)) }

pub fn read_on() { change(it => it.is_reading = false) }

pub fn enter_ball() { change(it => it.enter_ball()) }

pub fn next_arrival() { change(it => it.next_arrival()) }

pub fn turn_back() { change(it => it.turn_back()) }

pub fn strike(tide: Tide) { change(it => it.strike(tide)) }

// Starts a season, and asks first if that would erase a visit. Returns false if the player
// declines. Another tab can play on while the question is open, and a yes is only for the season
// that it was asked about.
pub fn ask_to_start(chosen: Ball) -> ignorable Bool {
  if @season.visits.is_empty() {
    change(it => it.start(chosen))
    return true
  }

  asked_about = copy @season
  detail = "The reef will forget everything that you did. You keep your pearls."
  is_agreed = await dialog.confirm("Start a new season?", detail, accept: "New season")
  if is_agreed and @season == asked_about { start_over(chosen) }
  is_agreed
}

// This is a function of its own so that app.stet can claim that it's called only after a yes.
fn start_over(chosen: Ball) { change(it => it.start(chosen)) }
