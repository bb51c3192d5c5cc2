// Helpers for the page tests that write or read what the browser keeps.
import json
import test_tabs { BrowserTab, open_blank_tab }
import ./rules/calendar { Ball }
import ./rules/pearls { Pearl, Prize }
import ./rules/progress { Save }
import ./rules/season { Season }

// Players have saves under these keys, so the tests don't take them from saving.stet.
pub const game_key = "mistaken-for-the-admiral"
pub const strongbox_key = "{game_key}-pearls"

// Opens the page with any text at all as its save.
pub fn open_text(text: Str) -> BrowserTab {
  tab = open_blank_tab()
  tab.store(:local, game_key, text)
  tab.visit("/")
  tab
}

// Opens a game that's past the title.
pub fn open_saved(save: Save) -> BrowserTab {
  open_text(json.encode(Save { ..save, has_begun: true }))
}

pub fn open_season(season: Season) -> BrowserTab {
  open_saved(Save { season, pearls: pearls_opening(season.ball) })
}

// Invited and Errand from each earlier season, which is just enough to open this one.
pub fn pearls_opening(ball: Ball) -> Set<Pearl> {
  Set.of(Ball.all[..Int(ball)].flat_map(it => Prize.all[..2].map(prize => Pearl {
    ball: it,
    prize,
  })))
}

// Saves a game as another tab would, before this one has had time to hear of it.
pub fn save_unheard(tab: BrowserTab, save: Save) {
  tab.store(:local, game_key, json.encode(save), is_heard: false)
}

pub fn saved_text(tab: BrowserTab) -> Text {
  tab.stored(:local, game_key) else panic("nothing was saved")
}

pub fn saved_game(tab: BrowserTab) -> Save { json.decode<Save>(saved_text(tab)) }

// What the title says of a save that can't be read, if this many pearls are left.
pub fn notice(pearls: Int) -> Text {
  lost = "Your saved game couldn’t be read, so this is a new season."
  if pearls == 0 { return "{lost} No pearls could be recovered." }
  "{lost} You still have {pearls} of 15 pearls."
}

// What a tab of the one-season game saves when the staghorn is put on.
pub const old_staghorn = `{"has_begun":true,"season":{"visits":[]},"place":"bakery",`
  + `"outfit":{"back":"staghorn"},"is_reading":false,"arrivals_seen":0}`
