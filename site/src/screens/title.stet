// The first screen, which shows the joke before it explains it.
import icons { Icon }
import ../game
import ../parts/how_to_play { Basics }
import ../parts/stage { Room }
import ../rules/deeds { Place }
import ../rules/wardrobe { Outfit }
import ../words/names { pearl_total }

const parade: List<(Place, Outfit)> = [
  (:bakery, Outfit { head: :fire_sponge, back: :violet_frill, claws: :vent_stones }),
  (:bandstand, Outfit { head: :fire_sponge, back: :kelp_cloak, claws: :sea_mint }),
  (:tavern, Outfit { back: :violet_frill, claws: :pom_poms }),
  (:post_office, Outfit { head: :tube_sponge, back: :kelp_cloak, claws: :vent_stones }),
]

pub view Title() {
  var shown = 0

  task change_costume {
    if Window.matches_media("(prefers-reduced-motion: reduce)") { return }
    loop {
      await sleep(4s)
      @shown = (@shown + 1) % parade.size
    }
  }

  <div class="title">
    <h1>"Mistaken for the Admiral"</h1>
    <p class="tagline">
      "You are a small beige crab, and you want an invitation to the Reef Ball."
    </p>
    if game.is_save_unreadable {
      <p class="paper lost-save" role="alert">
        "Your saved game couldn’t be read, so this is a new season. "
        if game.pearls.is_empty() {
          "No pearls could be recovered."
        } else {
          "You still have {pearl_total(game.pearls)}."
        }
      </p>
    }
    <div class="poster"><Room place={parade[@shown].0} outfit={parade[@shown].1}/></div>
    <button class="primary" on.click={game.begin()}>
      "Get dressed" <Icon name={icons.arrow_right}/>
    </button>
    <Basics/>
  </div>
}

test "every costume in the parade is two celebrities at once" {
  (place, outfit) = each(parade)
  (host_sees, onlooker_sees) = (place.host.recognize(outfit), place.onlooker.recognize(outfit))
  expect host_sees != onlooker_sees and host_sees != :you and onlooker_sees != :you
}
