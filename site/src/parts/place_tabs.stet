// The six places, as tabs.
import widgets/tabs
import ../art/cast { NeighborPortrait }
import ../game
import ../rules/deeds { Place }

pub view PlaceTabs() {
  <tabs.Tabs
    id="places"
    class="places"
    aria-label="Where to call"
    items={Place.all}
    selected={game.place}
    on.select={game.choose_place(value)}
  >
    view label(place) {
      <NeighborPortrait neighbor={place.host}/>
      <span class="place-name">{place.label}</span>
    }
  </tabs.Tabs>
}
