// The game in progress, which is saved in the browser and is the same in every tab. The views read
// it here, and change it only through these functions.
import storage
import widgets/dialog
import ./rules/calendar { Ball, Tide }
import ./rules/citizens { celebrities }
import ./rules/deeds { Deed, Place }
import ./rules/hoard { pearls_listed }
import ./rules/progress { Progress }
import ./rules/wardrobe { Piece, Slot }
import ./strongbox

const save_key = "mistaken-for-the-admiral"

live saved = storage.slot(save_key, Progress(), on.outside_change: keep_pearls())

// The slot reports no outside change for a text that it can't read.
live other_tabs = storage.watch(save_key, on.outside_change: keep_listed_pearls())

pub live is_save_unreadable = @saved.is_unreadable
pub live has_begun = @saved.value.has_begun
pub live season = @saved.value.season
pub live ball = @season.ball
pub live pearls = @saved.value.pearls.union(strongbox.pearls)
pub live place = @saved.value.place
pub live outfit = @season.wearable(@saved.value.outfit)

// The visit whose story is being told.
pub live latest_visit = if @saved.value.is_reading { @season.visits.last() } else { none }

// The tide that's on the screen, or none at the ball.
pub live current_tide = if @latest_visit is some(visit) { some(visit.tide) } else { @season.tide() }

// The original who is making an entrance, until they've all been seen.
pub live arriving = celebrities.get(@saved.value.arrivals_seen)

// A tab can miss another's saves, as when it's frozen. What the player chose there was meant for a
// game that has gone, so all that it does is bring the tab up to date.
fn change<E>(make_change: pure fn(edit Progress) fails E) fails E {
  (shown, kept) = (@saved.value, strongbox.pearls)
  @saved.change(it => if it == shown {
    it = it.with_pearls(kept)
    make_change(edit it)
  })

  keep_pearls()
}

task keep_pearls_on_opening { keep_pearls() }

fn keep_pearls() {
  strongbox.keep(@saved.value.pearls)
  keep_listed_pearls()
}

// A save that's refused still lists its pearls. So does a text that a slot has set aside, even in
// an old tab, because it couldn't read it or dropped a field from it.
fn keep_listed_pearls() {
  for key in [save_key, "{save_key}.unread", "{save_key}.replaced"] {
    if Storage.get(:local, key) is some(text) { strongbox.keep(pearls_listed(text)) }
  }
}

pub fn begin() { change(it => it.has_begun = true) }

pub fn put_on(piece: Piece) { change(it => it.outfit = it.outfit.wearing(piece)) }

pub fn take_off(slot: Slot) { change(it => it.outfit = it.outfit.without(slot)) }

pub fn choose_place(next: Place) { change(it => it.place = next) }

// The page offers only what the rules allow, so only a bug can make this, `enter_ball` or
// `strike` fail.
pub fn do_deed(deed: Deed) { change(it => it.do_deed(deed)) }

pub fn read_on() { change(it => it.is_reading = false) }

pub fn enter_ball() { change(it => it.enter_ball()) }

pub fn next_arrival() { change(it => it.next_arrival()) }

pub fn turn_back() { change(it => it.turn_back()) }

pub fn strike(tide: Tide) { change(it => it.strike(tide)) }

// Starts a season, and asks first if that would erase a visit. Returns false if the player
// declines. Another tab can play on while the question is open, and a yes is only for the season
// that it was asked about.
pub fn ask_to_start(chosen: Ball) -> ignorable Bool {
  if @season.visits.is_empty() {
    change(it => it.start(chosen))
    return true
  }

  asked_about = copy @season
  detail = "The reef will forget everything that you did. You keep your pearls."
  is_agreed = await dialog.confirm("Start a new season?", detail, accept: "New season")
  if is_agreed and @season == asked_about { start_over(chosen) }
  is_agreed
}

fn start_over(chosen: Ball) { change(it => it.start(chosen)) }
