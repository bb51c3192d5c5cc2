// Steps that the page tests share.
import test_tabs { BrowserTab, css }

pub const admiral_and_diva: List<Text> = ["Fire sponge", "Violet frill", "Vent stones"]

pub fn go_to(tab: BrowserTab, place: Str) { tab.click(css("[role=tab] .place-name", text: place)) }

// Changes into exactly these pieces.
pub fn dress(tab: BrowserTab, pieces: [Text]) {
  for slot in ["Bare head", "Bare back", "Bare claws"] { tab.click(slot) }
  for piece in pieces { tab.click(piece) }
}

pub fn visit(tab: BrowserTab, place: Str, pieces: [Text], deed: Str) {
  go_to(tab, place)
  dress(tab, pieces)
  tab.click(deed)
}
