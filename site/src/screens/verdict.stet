// The end of the ball: the neighbors vote on the crab.
import ../art/cast { IdentityPortrait }
import ../art/crab { Crab }
import ../art/jewels { PearlIcon }
import ../art/shapes { star }
import ../game
import ../parts/ballroom { Ballroom }
import ../parts/finale { Finale }
import ../parts/heart_count { Hearts }
import ../parts/remark { Remark }
import ../rules/citizens { Neighbor, celebrities }
import ../rules/errands { is_errand_done }
import ../rules/hearts { hearts, reputation }
import ../rules/originals { fate, left_with }
import ../rules/pearls { is_open, pearls_earned }
import ../rules/votes { ending, votes, votes_for_an_invitation, votes_for_you }
import ../rules/wardrobe { Outfit }
import ../words/briefs { brief, done_or_not }
import ../words/endings { afterlife, headline, last_word }
import ../words/names { pearl_total, signed }

pub view Verdict(outfit: Outfit) {
  live result = ending(game.season)
  live is_in = @result != :turned_away
  live next_season = if game.ball.next() is some(next) and is_open(game.pearls, next) {
    some(next)
  } else {
    none
  }

  live yours = left_with(game.season, :you)

  <div class="workbench">
    <div class="scene">
      <Ballroom label="The neighbors hold up their votes">
        view overhead(neighbor) { <Ballot neighbor={neighbor}/> }
        <g transform="translate(450 372) scale(0.95)">
          <g class.dancing={@is_in}><Crab outfit={outfit} is_dismayed={not @is_in}/></g>
        </g>
        if @is_in { <Confetti/> }
      </Ballroom>
    </div>
    <div class="sidebar">
      <article class="paper story invitation" class.granted={@is_in}>
        <p class="eyebrow">"The {game.ball.label}"</p>
        <h2 tabindex="-1" autofocus>{headline(@result)}</h2>
        <p class="count">
          "{votes(game.season)} of {Neighbor.all.size} voted for you, and you needed {votes_for_an_invitation}."
        </p>
        <SpokenBallots/>
        <p>{last_word(@result, game.ball)}</p>
      </article>
      <Winnings/>
      <Finale/>
      <div class="buttons">
        <button on.click={game.turn_back()}>"Try another outfit"</button>
        <button class.primary={@next_season is none} on.click={await game.ask_to_start(game.ball)}>
          "Play again"
        </button>
        if @next_season is some(next) {
          <button class="primary" on.click={await game.ask_to_start(next)}>"Next season"</button>
        }
      </div>
      <Epilogue/>
    </div>
    <section class="below">
      <h3 class="subhead">"What they have to say to you"</h3>
      if @yours.is_empty() {
        <p class="outlook">"Nothing. As far as anyone knows, you have never done a thing."</p>
      }
      <ul class="bare-list remarks">
        for memory in @yours key (memory.deed, memory.witness) {
          <Remark season={game.season} memory={memory}/>
        }
      </ul>
    </section>
  </div>
}

view Winnings() {
  live words = brief(game.ball)
  live is_done = is_errand_done(game.season)
  live earned = pearls_earned(game.season)

  <section class="paper winnings">
    <h3>{done_or_not(@is_done)}</h3>
    <p class="task">{@words.task}</p>
    <p class="upshot">
      if @is_done { {@words.done} } else { {@words.not_done} }
    </p>
    <h3>
      if @earned.is_empty() { "This play earns no pearl" } else { "This play earns" }
    </h3>
    if not @earned.is_empty() {
      <ul class="bare-list pearls">
        for pearl in @earned key pearl.prize {
          <li><PearlIcon prize={pearl.prize}/>{pearl.prize.label}</li>
        }
      </ul>
    }
    <p class="total">"You have {pearl_total(game.pearls)}."</p>
  </section>
}

view Epilogue() {
  <section class="paper epilogue">
    <h3 class="eyebrow">"What you left them with"</h3>
    for celebrity in celebrities {
      <p>
        <IdentityPortrait identity={celebrity}/>
        <span>{afterlife(celebrity, fate(game.season, celebrity))}</span>
        <Hearts count={reputation(game.season, celebrity)}/>
      </p>
    }
  </section>
}

view Ballot(neighbor: Neighbor) {
  live is_aye = votes_for_you(game.season, neighbor)

  <g class="ballot" class.aye={@is_aye} style.animation-delay="{200 * Int(neighbor)}ms">
    <path d="M0 60 V112"/>
    <rect x="-58" y="-6" width="116" height="88" rx="12"/>
    <text class="word" y="38">{aye_or_nay(@is_aye)}</text>
    <text class="score" y="68" aria-hidden="true">
      "{signed(hearts(game.season, :you, neighbor))} ♥"
    </text>
  </g>
}

// A screen reader is given the picture as one image, and so misses the ballots in it.
view SpokenBallots() {
  <ul class="sr-only" aria-label="Ballots">
    for neighbor in Neighbor.all {
      <li>
        "{neighbor.label} {aye_or_nay(votes_for_you(game.season, neighbor))} "
        <Hearts count={hearts(game.season, :you, neighbor)}/>
      </li>
    }
  </ul>
}

fn aye_or_nay(is_aye: Bool) -> Str {
  if is_aye { "Aye" } else { "Nay" }
}

view Confetti() {
  for i in 0..28 {
    <g transform="translate({20 + i * 353 % 860} {20 + i * 97 % 240})">
      <path
        class="confetti"
        style.animation-delay="{-430 * i}ms"
        fill="hsl({i * 47} 90% 76%)"
        d={star(5, 3.5, 8.0)}
      />
    </g>
  }
}
