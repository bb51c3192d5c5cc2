// A second copy of the pearls, under a key that no older version of the game knows or saves over.
import storage
import ./rules/hoard { Hoard, read_hoard }
import ./rules/pearls { Pearl }

// If storage is blocked, it's for the game's own slot to say so.
live saved = storage.slot(
  "mistaken-for-the-admiral-pearls",
  Hoard(),
  from_text: read_hoard,
  shows_notice: false,
)

pub live pearls = @saved.value.pearls

pub fn keep(found: Set<Pearl>) { @saved.change(it => it.add(found)) }
