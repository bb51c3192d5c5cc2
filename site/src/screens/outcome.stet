// After a visit: what happened, and what each neighbor made of it.
import icons { Icon }
import ../art/cast { NeighborPortrait }
import ../art/pieces { Swatch }
import ../game
import ../parts/heart_count { Hearts }
import ../parts/stage { Aftermath }
import ../rules/citizens { Identity, Neighbor }
import ../rules/impressions { impression, news }
import ../rules/visits { Evidence, Visit }
import ../words/greetings { greeting }
import ../words/names { capitalized, piece_name }
import ../words/script { script }

pub view Outcome(visit: Visit) {
  live place = visit.deed.place

  <div class="workbench">
    <div class="scene"><Aftermath ball={game.ball} visit={visit}/></div>
    <article class="sidebar paper story">
      <p class="eyebrow">"{visit.tide.label}, at the {@place.label}"</p>
      <h2 tabindex="-1" autofocus>{script(visit.deed).offer}</h2>
      <blockquote>
        "“{greeting(@place.host, @place.host.recognize(visit.outfit))}”"
        <cite>{@place.host.label}</cite>
      </blockquote>
      <p>{script(visit.deed).story}</p>
      if visit.loose_slot() is some(slot) and visit.outfit.at(slot) is some(piece) {
        <p class="twist">"Off with the {piece_name(piece)}! You scramble back into costume."</p>
      }
      if game.ball.calls_at(visit.tide) == @place {
        <p class="twist">
          "Just then, {game.ball.caller(visit.tide).label} walks in. The real one."
        </p>
      }
      <Keepsake visit={visit}/>
      <div class="buttons onward">
        <button class="primary" on.click={game.read_on()}>
          if game.season.tide() is none { "Dress for the ball" } else { "Next tide" }
          <Icon name={icons.arrow_right}/>
        </button>
      </div>
    </article>
    <div class="below impressions">
      for witness in @place.witnesses() { <Impression visit={visit} witness={witness}/> }
    </div>
  </div>
}

view Keepsake(visit: Visit) {
  match visit.deed.kind {
    :blunder(loot) => <p class="keepsake">
      <Swatch piece={loot}/>
      <span>"New in your wardrobe: " <b>{loot.label}</b></span>
    </p>
    :promise(owed) => <p class="keepsake">
      <Swatch piece={owed}/>
      <span>
        "Whoever is held to this promise has to wear the "
        <b>{piece_name(owed)}</b>
        " at the ball."
      </span>
    </p>
    :favor => {}
  }
}

view Impression(visit: Visit, witness: Neighbor) {
  live fresh = impression(game.ball, visit, witness)

  <section
    class="paper impression"
    class.undeceived={@fresh.evidence is not none}
    aria-label={witness.label}
  >
    <NeighborPortrait neighbor={witness}/>
    <div>
      <h3>{conclusion(witness, @fresh.taken_for, @fresh.evidence)}</h3>
      <ul class="bare-list">
        for memory in news(game.season, visit, witness) key memory.deed {
          <li>
            "{capitalized(memory.credited_to().label)} {script(memory.deed).gossip}. "
            <Hearts count={memory.deed.hearts_from(witness)}/>
          </li>
        }
      </ul>
    </div>
  </section>
}

fn conclusion(witness: Neighbor, taken_for: Identity, evidence: Evidence?) -> Text {
  match evidence {
    some(:slip(_, _)) => "{witness.label} saw {taken_for.label} come apart. It was you all along!"
    some(_) => "{witness.label} saw two of {taken_for.label}. One was you all along!"
    none if taken_for == :you => "{witness.label} knew that it was you."
    none => "{witness.label} is sure that it was {taken_for.label}."
  }
}
