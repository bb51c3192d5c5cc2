// The five seasons, with the pearls won in each, for the player to choose from.
import icons { Icon }
import ../art/cast { IdentityPortrait }
import ../art/jewels { PearlIcon }
import ../game
import ../rules/calendar { Ball, Tide }
import ../rules/pearls { Pearl, Prize, is_open, pearls_to_open }
import ../words/briefs { brief }
import ../words/names { caption, pearl_total }
import ./finale { Finale }
import ./notes { Notes }

pub view Seasons(on.close) {
  <Notes title="Seasons" on.close={on.close()}>
    <p class="pearl-total">{pearl_total(game.pearls)}</p>
    <Finale/>
    <div class="seasons">
      for ball in Ball.all { <Entry ball={ball} on.start={on.close()}/> }
    </div>
  </Notes>
}

view Entry(ball: Ball, on.start) {
  <section
    class="season"
    class.playing={ball == game.ball}
    data-ball={ball.name}
    aria-label={ball.label}
  >
    <h3>
      {ball.label}
      if ball == game.ball { " " <small>"In play"</small> }
    </h3>
    <p class="task"><b>"Errand: "</b>{brief(ball).task}</p>
    <ol class="bare-list callers" aria-label="Callers on tides 1 to {Tide.all.size}">
      for tide in Tide.all {
        <li>
          <IdentityPortrait identity={ball.caller(tide)}/>
          "{caption(ball.caller(tide))} at {ball.calls_at(tide).label}"
        </li>
      }
    </ol>
    <ul class="bare-list pearls" aria-label="Pearls">
      for prize in Prize.all {
        is_won = game.pearls.has(Pearl { ball, prize })
        <li class.won={is_won}>
          <PearlIcon prize={prize} is_won={is_won}/>
          {prize.label}
          <span class="sr-only">
            if is_won { " won" } else { " not won" }
          </span>
        </li>
      }
    </ul>
    if is_open(game.pearls, ball) {
      <button class="outlined" on.click={if await game.ask_to_start(ball) { await on.start() }}>
        "Start the {ball.label}"
      </button>
    } else if ball.previous() is some(previous) {
      <p class="shut">
        <Icon name={icons.lock}/>
        "Opens once the {previous.label} has {pearls_to_open} pearls."
      </p>
    }
  </section>
}
