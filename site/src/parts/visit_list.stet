// The visits paid so far, each with a button that strikes it out.
import ../game
import ../rules/visits { Visit }
import ../rules/wardrobe { Outfit }
import ../words/names { capitalized, listed, piece_name, tide_number }
import ../words/script { script }

pub view VisitList(on.strike) {
  <h3 id="your-visits">"Your visits"</h3>
  <ol class="bare-list visits" aria-labelledby="your-visits">
    for visit in game.season.visits key visit.deed {
      <Entry visit={visit} on.strike={on.strike()}/>
    }
  </ol>
}

view Entry(visit: Visit, on.strike) {
  live number = tide_number(visit.tide)
  live offer = script(visit.deed).offer
  live wearers = game.season.relying_on(visit.tide)

  <li>
    <div>
      <p class="paid"><span class="eyebrow">"Tide {@number}"</span> " " <b>{@offer}</b></p>
      <div id="about-{visit.deed.name}">
        <p class="outfit">{outfit_words(visit.outfit)}</p>
        if visit.deed.kind is :blunder(loot) and not @wearers.is_empty() {
          <p class="needed">
            "You got the {piece_name(loot)} here, and wore it later. Strike out {tides_of(@wearers)} first."
          </p>
        }
      </div>
    </div>
    <button
      class="outlined"
      aria-label="Strike out tide {@number}: {@offer}"
      aria-describedby="about-{visit.deed.name}"
      disabled={not @wearers.is_empty()}
      on.click={
        game.strike(visit.tide)
        on.strike()
      }
    >
      "Strike out"
    </button>
  </li>
}

fn outfit_words(outfit: Outfit) -> Text {
  worn = outfit.pieces().map(piece_name)
  if worn.is_empty() { "Bare" } else { capitalized(listed(worn)) }
}

fn tides_of(visits: [Visit]) -> Text {
  numbers = listed(visits.map(visit => "{tide_number(visit.tide)}"))
  if visits.size == 1 { "tide {numbers}" } else { "tides {numbers}" }
}
