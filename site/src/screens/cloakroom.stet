// Before the ball: the player picks one last outfit, for all six neighbors at once.
import icons { Icon }
import widgets/tabs
import ../art/cast { NeighborPortrait }
import ../art/crab { Crab }
import ../game
import ../parts/ballroom { Ballroom }
import ../parts/chart { Chart }
import ../parts/errand_panel { ErrandPanel }
import ../parts/heart_count { Hearts }
import ../parts/opinions { Opinions }
import ../parts/stage { Thought }
import ../parts/wardrobe_panel { Wardrobe }
import ../rules/citizens { Neighbor }
import ../rules/cloakroom { rehearse }
import ../rules/errands { is_errand_done }
import ../rules/hearts { hearts }
import ../rules/memories { memories }
import ../rules/promises { is_broken_promise }
import ../rules/season { Season }
import ../rules/senses { Sense }
import ../rules/votes { votes, votes_for_an_invitation, votes_for_you }
import ../words/briefs { done_or_not }
import ../words/names { capitalized, piece_name }

pub view Cloakroom() {
  live rehearsal = rehearse(game.season, game.outfit)

  <h2 class="sr-only" tabindex="-1" autofocus>"Dress for the ball"</h2>
  <div class="workbench">
    <div class="scene mirror">
      <Ballroom label="The six neighbors wait at the door of the ball">
        view overhead(neighbor) { <Thought of={neighbor.recognize(game.outfit)} lean={0}/> }
        <g transform="translate(450 372) scale(0.95)"><Crab outfit={game.outfit}/></g>
      </Ballroom>
    </div>
    <div class="sidebar">
      <Wardrobe/>
      <ChartsBySense/>
      <div class="paper entrance onward">
        <p role="status">
          <b>"{votes(@rehearsal).with_noun("vote", "votes")} in this outfit."</b>
          " You need {votes_for_an_invitation}. "
          <b>"{done_or_not(is_errand_done(@rehearsal))}."</b>
        </p>
        <button class="primary" on.click={game.enter_ball()}>"Make your entrance"</button>
      </div>
    </div>
    <div class="below">
      <p class="outlook">
        <strong>"All five originals are coming."</strong>
        " Whoever takes you for one will see two, and hand you all that they credited to that one."
      </p>
      <div class="voters">
        for neighbor in Neighbor.all { <Voter neighbor={neighbor} rehearsal={@rehearsal}/> }
      </div>
      <ErrandPanel season={@rehearsal}/>
    </div>
  </div>
}

view Voter(neighbor: Neighbor, rehearsal: Season) {
  live is_won = votes_for_you(rehearsal, neighbor)

  <section class="paper voter" class.won={@is_won} aria-label={neighbor.label}>
    <h3>
      <NeighborPortrait neighbor={neighbor}/>
      <span class="tally">
        "{neighbor.label} " <Hearts count={hearts(rehearsal, :you, neighbor)}/>
      </span>
      if @is_won {
        <span class="ballot"><Icon name={icons.check}/>"Vote"</span>
      }
    </h3>
    <Opinions season={rehearsal} neighbor={neighbor} taken_for={neighbor.recognize(game.outfit)}/>
    for memory in memories(rehearsal) key (memory.deed, memory.witness) {
      if memory.witness != neighbor or not is_broken_promise(rehearsal, memory) { continue }
      if memory.deed.kind is :promise(owed) {
        <p class="broken">"Broken promise: no {piece_name(owed)}"</p>
      }
    }
  </section>
}

view ChartsBySense() {
  var sense = Sense.color

  <div class="paper by-sense">
    <tabs.Tabs
      id="senses"
      aria-label="Charts"
      items={Sense.all}
      selected={@sense}
      on.select={@sense = value}
    >
      view label(shown) { {capitalized(shown.name)} }
    </tabs.Tabs>
    <tabs.Panel id="senses" class="charts">
      for neighbor in Neighbor.all.filter(it => it.sense == @sense) {
        <Chart neighbor={neighbor} outfit={game.outfit}/>
      }
    </tabs.Panel>
  </div>
}
