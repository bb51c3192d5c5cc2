// The bar above every screen: how far the season has got, and the buttons that are always there.
import icons { Icon }
import ../art/cast { IdentityPortrait }
import ../game
import ../rules/calendar { Tide }
import ../words/names { tide_number, timetable_entry }
import ./gossip { Gossip }
import ./how_to_play { HowToPlay }
import ./seasons { Seasons }

pub view TopBar() {
  var is_seasons_open = false
  var is_gossip_open = false
  var is_help_open = false
  live is_new = game.season.visits.is_empty()

  <header id="top" class="top-bar">
    <hgroup>
      <h1>"Mistaken for the Admiral"</h1>
      <p class="season-name">"The {game.ball.label}"</p>
    </hgroup>
    <div class="progress">
      if game.current_tide is some(tide) {
        <span class="tide-count">"Tide {tide_number(tide)} of {Tide.all.size}"</span>
      }
      <Tides/>
    </div>
    <div class="tools">
      <button class="ghost" on.click={@is_seasons_open = true}>
        <Icon name={icons.shell}/>
        <span>"Seasons"</span>
      </button>
      <button class="ghost" on.click={@is_gossip_open = true}>
        <Icon name={icons.messages_square}/>
        <span>"Gossip"</span>
      </button>
      <button class="ghost" on.click={@is_help_open = true}>
        <Icon name={icons.circle_question_mark}/>
        <span>"How to play"</span>
      </button>
      <button class="ghost" disabled={@is_new} on.click={game.turn_back()}>
        <Icon name={icons.undo_2}/>
        <span>"Turn back"</span>
      </button>
      <button class="ghost" disabled={@is_new} on.click={await game.ask_to_start(game.ball)}>
        <Icon name={icons.rotate_ccw}/>
        <span>"Start over"</span>
      </button>
    </div>
  </header>
  if @is_seasons_open { <Seasons on.close={@is_seasons_open = false}/> }
  if @is_gossip_open { <Gossip on.close={@is_gossip_open = false}/> }
  if @is_help_open {
    <HowToPlay ball={game.ball} on.close={@is_help_open = false}/>
  }
}

view Tides() {
  <ol class="bare-list tides" aria-label="Tides until the ball">
    for tide in Tide.all {
      <li
        aria-current={if game.current_tide == tide { "step" } else { "false" }}
        data-tip={timetable_entry(game.ball, tide)}
      >
        <IdentityPortrait identity={game.ball.caller(tide)}/>
        <span class="sr-only">{timetable_entry(game.ball, tide)}</span>
      </li>
    }
    <li class="ball" aria-current={if game.current_tide is none { "step" } else { "false" }}>
      "Ball"
    </li>
  </ol>
}
