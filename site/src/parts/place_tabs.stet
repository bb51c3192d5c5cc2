// The six places, as tabs, each with what its host thinks of you.
import icons { Icon }
import widgets/tabs
import ../art/cast { IdentityPortrait, NeighborPortrait }
import ../game
import ../rules/calendar { Tide }
import ../rules/deeds { Place }
import ../rules/hearts { hearts }
import ../rules/votes { votes_for_you }
import ../words/names { capitalized }
import ./heart_count { Hearts }

pub view PlaceTabs(tide: Tide) {
  <tabs.Tabs
    id="places"
    class="places"
    aria-label="Where to call"
    items={Place.all}
    selected={game.place}
    on.select={game.choose_place(value)}
  >
    view label(place) {
      <NeighborPortrait neighbor={place.host}/>
      <span>
        <span class="place-name">{place.label}</span>
        <span class="standing" class.on-dark={place != game.place}>
          <span class="host">"{place.host.label} "</span>
          <Hearts count={hearts(game.season, :you, place.host)}/>
        </span>
      </span>
      if votes_for_you(game.season, place.host) {
        <Icon name={icons.check} class="vote"/>
        <span class="sr-only">" would vote for you"</span>
      }
      if place == game.ball.calls_at(tide) {
        caller = game.ball.caller(tide)
        <span class="expected" data-tip="{capitalized(caller.label)} calls here on this tide">
          <IdentityPortrait identity={caller}/>
        </span>
      }
    }
  </tabs.Tabs>
}
