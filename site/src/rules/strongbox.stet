// The pearls by themselves, apart from any season. saving.stet says when they're put in.
import json { Json }
import ./calendar { Ball }
import ./pearls { Pearl, Prize }

// This covers the imported files too. A file of rules needs the line if no other one imports it.
must not panic

pub type Strongbox { pub readonly pearls: Set<Pearl> = Set() }
  // Nothing takes a pearl out.
  claim every method {
    every pearl: Pearl {
      if (old @pearls).has(pearl) { @pearls.has(pearl) }
    }
  }

pub Strongbox is Json

pub fn Strongbox.new() -> Strongbox { Strongbox {} }

// One bad entry doesn't cost a strongbox its other pearls. Decoding it first keeps Strongbox among
// the saved types that `stet check` compares.
pub fn read_strongbox(text: Str) -> Strongbox? {
  json.try_decode<Strongbox>(text) else Strongbox { pearls: pearls_listed(text) }
}

pub fn Strongbox.add(edit self, found: Set<Pearl>) {
  claim every pearl: Pearl {
    @pearls.has(pearl) == ((old @pearls).has(pearl) or found.has(pearl))
  }

  @pearls.add_all(found)
}

// The real pearls that a save's text lists, however wrong the rest of it is. Text that isn't
// well-formed JSON lists none.
pub fn pearls_listed(text: Str) -> Set<Pearl> {
  any_json = json.Options { allow_duplicates: true, keep_deeper_raw: true }
  save = json.parse_with(text, any_json) catch _ { return Set() }
  var found = Set<Pearl>()
  for member in save.root().as_object() else json.no_members {
    if member.name != "pearls" { continue }
    for item in member.value.as_list() else json.no_items {
      if read_pearl(item) is some(pearl) { found.add(pearl) }
    }
  }

  found
}

fn read_pearl(item: json.Node) -> Pearl? {
  Pearl {
    ball: try Ball.from_name(try item.at("ball").as_text()),
    prize: try Prize.from_name(try item.at("prize").as_text()),
  }
}
