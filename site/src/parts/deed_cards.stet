// The things to do in a place, each with what would come of it.
import ../art/cast { IdentityPortrait }
import ../game
import ../rules/calendar { Tide }
import ../rules/citizens { Neighbor }
import ../rules/deeds { Deed, Place }
import ../rules/impressions { hearts_after, impression }
import ../rules/visits { Visit }
import ../rules/warnings { Warning, warnings }
import ../words/names { caption, piece_name, signed }
import ../words/script { script }
import ./heart_count { Hearts }

pub view DeedCards(place: Place, tide: Tide) {
  <div class="cards">
    for deed in place.deeds() { <Card visit={Visit { tide, outfit: game.outfit, deed }}/> }
  </div>
}

view Card(visit: Visit) {
  live deed = visit.deed
  live is_done = game.season.has_done(@deed)
  live is_open = visit.is_allowed() and not @is_done

  <button
    class="plain deed"
    class.on-dark={not @is_open}
    data-deed={@deed.name}
    aria-label={script(@deed).offer}
    aria-describedby="for-{@deed.name} terms-{@deed.name}"
    disabled={not @is_open}
    on.click={game.do_deed(@deed)}
  >
    <span class="for tint-{@deed.needs?.name else "you"}" id="for-{@deed.name}">
      if @deed.needs is some(identity) { <IdentityPortrait identity={identity}/> }
      {heading(@deed, @is_done, @is_open)}
    </span>
    <span class="offer">{script(@deed).offer}</span>
    <span class="terms" id="terms-{@deed.name}">
      for witness in @deed.place.witnesses() {
        <Forecast visit={visit} witness={witness} is_open={@is_open}/>
      }
      if small_print(@deed) is some(words) { <span class="small-print">{words}</span> }
      for words in warnings(game.season, visit).map(warning_words) {
        <span class="warning">{words}</span>
      }
    </span>
  </button>
}

view Forecast(visit: Visit, witness: Neighbor, is_open: Bool) {
  live memory = impression(game.ball, visit, witness)
  live payee = @memory.credited_to()

  <span class="forecast">
    "{witness.label} "
    <Hearts count={visit.deed.hearts_from(witness)}/>
    if is_open {
      <span class="payee" class.yours={@payee == :you}>
        " to {if @payee == :you { "you" } else { caption(@payee) }}"
        if @memory.evidence is not none { <mark>" Found out!"</mark> }
      </span>
    }
  </span>
  if @memory.evidence is not none
      and hearts_after(game.season, visit.outfit, visit.deed, witness) is some(total) {
    <span class="ends-at">"{witness.label} ends at {signed(total)}"</span>
  }
}

fn heading(deed: Deed, is_done: Bool, is_open: Bool) -> Text {
  if is_done { return "Already done" }
  identity = deed.needs else return "As anyone"
  if is_open { "As {identity.label}" } else { "Needs {identity.label}" }
}

fn small_print(deed: Deed) -> Text? {
  match deed.kind {
    :promise(owed) => "Promise: wear the {piece_name(owed)} at the ball"
    :blunder(loot) => "Blunder: you keep the {piece_name(loot)}"
    :favor => "Shakes loose what’s on your {(try deed.shakes).name}"
  }
}

fn warning_words(warning: Warning) -> Text {
  match warning {
    :not_owned_yet => "You don’t have it yet."
    :too_late => "You can’t get it in time."
    :clashes_with(piece) => "Clashes with the {piece_name(piece)}, promised earlier."
  }
}
