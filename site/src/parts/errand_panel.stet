// The season's errand, and how things stand with each of the originals.
import ../art/cast { IdentityPortrait }
import ../rules/citizens { Identity, celebrities }
import ../rules/errands { is_errand_done }
import ../rules/hearts { reputation }
import ../rules/originals { fate, pieces_owed }
import ../rules/season { Season }
import ../words/briefs { brief, done_or_not }
import ../words/endings { fate_name }
import ../words/names { caption, piece_list }
import ./heart_count { Hearts }

// In the cloakroom the season is a rehearsal, in which the crab has already gone in to the ball.
pub view ErrandPanel(season: Season) {
  live is_judged = season.ball_outfit is not none
  live is_done = is_errand_done(season)

  <section class="paper errand" aria-label="Errand">
    <h3>"Errand: {brief(season.ball).task}"</h3>
    <p class="reason">{brief(season.ball).reason}</p>
    <div class="status-line">
      <h4 class="eyebrow">
        if @is_judged { "The originals, if you go in like this" } else { "The originals so far" }
      </h4>
      if @is_judged {
        <p class="judgment" class.done={@is_done}>{done_or_not(@is_done)}</p>
      }
    </div>
    <ul class="bare-list originals">
      for celebrity in celebrities { <Lot season={season} celebrity={celebrity}/> }
    </ul>
  </section>
}

view Lot(season: Season, celebrity: Identity) {
  live owed = pieces_owed(season, celebrity)

  <li>
    <IdentityPortrait identity={celebrity}/>
    <div>
      <p>
        <b>{caption(celebrity)}</b>
        " "
        <Hearts count={reputation(season, celebrity)}/>
      </p>
      <p>{fate_name(fate(season, celebrity))}</p>
      if not @owed.is_empty() { <p class="owes">"Owes {piece_list(@owed)}"</p> }
    </div>
  </li>
}
