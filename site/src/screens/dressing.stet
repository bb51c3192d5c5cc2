// Before a visit: the player picks a place, an outfit and a deed.
import widgets/tabs
import ../game
import ../parts/chart { Chart }
import ../parts/deed_cards { DeedCards }
import ../parts/errand_panel { ErrandPanel }
import ../parts/opinions { Opinions }
import ../parts/place_tabs { PlaceTabs }
import ../parts/stage { Room }
import ../parts/wardrobe_panel { Wardrobe }
import ../rules/calendar { Tide }
import ../rules/citizens { Neighbor }
import ../rules/votes { hearts_for_a_vote, votes, votes_for_an_invitation }
import ../words/briefs { brief }
import ../words/names { caption, seeming }

pub view Dressing(tide: Tide) {
  live place = game.place

  <h2 class="sr-only" tabindex="-1" autofocus>"{tide.label}: dress for a visit"</h2>
  <PlaceTabs tide={tide}/>
  <tabs.Panel id="places" class="workbench">
    <div class="scene mirror"><Room place={@place} outfit={game.outfit}/></div>
    <div class="sidebar">
      <p class="paper reminder"><b>"Your errand: "</b>{brief(game.ball).task}</p>
      <Wardrobe/>
      <div class="paper charts">
        for neighbor in @place.witnesses() {
          <div>
            <Chart neighbor={neighbor} outfit={game.outfit}/>
            <Opinions
              season={game.season}
              neighbor={neighbor}
              taken_for={neighbor.recognize(game.outfit)}
            />
          </div>
        }
      </div>
    </div>
    <div class="below">
      <p class="outlook" role="status">
        if tide == :first and game.outfit.pieces().is_empty() {
          "Try something on, see who they take you for, and then pick a deed."
        } else {
          "{outlook(@place.host)}, and {outlook(@place.onlooker)}."
        }
        if game.ball.calls_at(tide) == @place {
          <strong>" The real {caption(game.ball.caller(tide))} is about to walk in."</strong>
        }
      </p>
      <DeedCards place={@place} tide={tide}/>
      <p class="goal">
        <b>"Votes so far: {votes(game.season)}. An invitation takes {votes_for_an_invitation}."</b>
        " A vote takes {hearts_for_a_vote} hearts of your own. A celebrity’s hearts become yours"
        " when the neighbor finds you out, now or at the ball."
      </p>
      <ErrandPanel season={game.season}/>
    </div>
  </tabs.Panel>
}

fn outlook(neighbor: Neighbor) -> Text {
  "{neighbor.label} will take you for {seeming(neighbor.recognize(game.outfit))}"
}
