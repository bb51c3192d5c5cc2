// The pearls by themselves, apart from any season.
import json { Json }
import ./pearls { Pearl }

must not panic

pub type Hoard { pub readonly pearls: Set<Pearl> = Set() }
  // Nothing takes a pearl out.
  claim every method {
    every pearl: Pearl {
      if (old @pearls).has(pearl) { @pearls.has(pearl) }
    }
  }

pub Hoard is Json

pub fn Hoard.new() -> Hoard { Hoard {} }

pub fn Hoard.add(edit self, found: Set<Pearl>) {
  claim every pearl: Pearl {
    @pearls.has(pearl) == ((old @pearls).has(pearl) or found.has(pearl))
  }

  @pearls.add_all(found)
}

// The pearls that a save's text lists.
pub fn pearls_listed(text: Str) -> Set<Pearl> { json.try_decode<Hoard>(text)?.pearls else Set() }
