// What one neighbor thinks of everyone it knows.
import ../art/cast { IdentityPortrait }
import ../rules/citizens { Identity, Neighbor }
import ../rules/cloakroom { hearts_at_the_door }
import ../rules/season { Season }
import ../words/names { capitalized }
import ./heart_count { Hearts }

pub view Opinions(season: Season, neighbor: Neighbor, taken_for: Identity) {
  <ul
    class="bare-list opinions"
    aria-label="What {neighbor.label} thinks of everyone"
    data-of={neighbor.name}
  >
    for identity in neighbor.acquaintances() {
      <li
        class.current={identity == taken_for}
        data-tip="{neighbor.label}’s hearts for {identity.label}"
      >
        <IdentityPortrait identity={identity}/>
        <span class="sr-only">"{capitalized(identity.label)} "</span>
        <Hearts count={hearts_at_the_door(season, identity, neighbor)}/>
      </li>
    }
  </ul>
}
