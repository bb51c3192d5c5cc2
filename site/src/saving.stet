// What the browser keeps: the game, and a strongbox that holds the pearls by themselves. No older
// version of the game knows the strongbox's key, so its pearls outlast whatever is saved over the
// game.
//
// The strongbox is filled when the page opens, when another tab saves, and after each move. Before
// a move, the game gets back any pearls that it has lost. Every move goes through game.change.
import storage
import ./rules/pearls { Pearl }
import ./rules/progress { Progress }
import ./rules/strongbox { Strongbox, pearls_listed, read_strongbox }

// Each key is written out whole, since `stet check` only guards a slot whose key isn't computed.
const game_key = "mistaken-for-the-admiral"
const strongbox_key = "mistaken-for-the-admiral-pearls"

pub live progress = storage.slot(game_key, Progress(), on.outside_change: fill_strongbox())

// If storage is blocked, it's for the game's own slot to say so.
live box = storage.slot(strongbox_key, Strongbox(), from_text: read_strongbox, shows_notice: false)

pub live strongbox_pearls = @box.value.pearls

task fill_on_opening { fill_strongbox() }

// The game's slot reports no save that it can't read, so this listens for those. It works just by
// being declared.
live _ = storage.watch(game_key, on.outside_change: fill_from_texts())

pub fn fill_strongbox() {
  add_to_strongbox(@progress.value.pearls)
  fill_from_texts()
}

// A save that's refused still lists its pearls. So does a text that a slot has set aside, even in
// an old tab, because it couldn't read it or dropped a field from it.
fn fill_from_texts() {
  for key in [game_key, "{game_key}.unread", "{game_key}.replaced"] {
    if Storage.get(:local, key) is some(text) { add_to_strongbox(pearls_listed(text)) }
  }
}

pub fn add_to_strongbox(found: Set<Pearl>) { @box.change(it => it.add(found)) }
