// At the ball: one of the originals turns up, and hears what they're supposed to have done.
import icons { Icon }
import ../art/cast { IdentityFigure, NeighborPortrait }
import ../art/crab { Crab }
import ../art/pieces { Drawing }
import ../game
import ../parts/ballroom { Ballroom }
import ../parts/heart_count { Hearts }
import ../parts/remark { Remark }
import ../parts/stage { Thought }
import ../rules/citizens { Identity, Neighbor, celebrities }
import ../rules/hearts { deeds_of, hearts, worth }
import ../rules/memories { Memory }
import ../rules/originals { fate, left_with, pieces_owed, reclaimed_from }
import ../rules/wardrobe { Outfit, Piece }
import ../words/endings { afterlife, announcement }
import ../words/names { capitalized, piece_list, signed }
import ../words/script { script }

pub view Arrival(celebrity: Identity, outfit: Outfit) {
  live believed = left_with(game.season, celebrity)
  live reclaimed = reclaimed_from(game.season, celebrity)
  live owed = pieces_owed(game.season, celebrity)

  <div class="workbench">
    <div class="scene">
      <Ballroom label="{capitalized(celebrity.label)} arrives at the ball">
        view overhead(neighbor) {
          <Reaction neighbor={neighbor} celebrity={celebrity} outfit={outfit}/>
        }
        <g transform="translate(450 318)"><Original celebrity={celebrity} owed={@owed}/></g>
        <g transform="translate(450 396) scale(0.42)"><Crab outfit={outfit}/></g>
      </Ballroom>
      <SpokenFeelings celebrity={celebrity}/>
    </div>
    <article class="sidebar paper story">
      <p class="eyebrow">"Arrival {Int(celebrity) + 1} of {celebrities.size}"</p>
      <h2 tabindex="-1" autofocus>"Enter {celebrity.label}"</h2>
      <p>{announcement(celebrity)}</p>
      if not @owed.is_empty() {
        <p class="owed">
          "A promise is a promise. {capitalized(celebrity.label)} is made to wear {piece_list(@owed)}."
        </p>
      }
      <p class="fate">{afterlife(celebrity, fate(game.season, celebrity))}</p>
      <div class="buttons onward">
        <button class="primary" on.click={game.next_arrival()}>
          if celebrity == celebrities.last() { "On to the vote" } else { "Next arrival" }
          <Icon name={icons.arrow_right}/>
        </button>
      </div>
    </article>
    <section class="below">
      <h3 class="subhead">"What they have to say to {celebrity.label}"</h3>
      if @believed.is_empty() and @reclaimed.is_empty() {
        <p class="outlook">"Only “Good evening.”"</p>
      }
      <ul class="bare-list remarks">
        for memory in @believed key (memory.deed, memory.witness) {
          <Remark season={game.season} memory={memory}/>
        }
        for memory in @reclaimed key (memory.deed, memory.witness) {
          <Realization memory={memory}/>
        }
      </ul>
    </section>
  </div>
}

// The original, wearing whatever the crab promised on their behalf.
view Original(celebrity: Identity, owed: [Piece]) {
  <g class="inked entering original">
    for piece in owed.filter(it => it.slot == :back) {
      <g transform="scale(0.9)"><Drawing piece={piece}/></g>
    }
    <IdentityFigure identity={celebrity}/>
    for piece in owed.filter(it => it.slot == :head) {
      <g transform="translate(0 {60 - height(celebrity)}) scale(0.7)"><Drawing piece={piece}/></g>
    }
    for piece in owed.filter(it => it.slot == :claws) {
      for x in [-70, 70] {
        <g transform="translate({x} -56)"><Drawing piece={piece}/></g>
      }
    }
  </g>
}

table height(identity: Identity) -> Int {
  :admiral or :bishop => 178
  :diva               => 144
  _                   => 114
}

view Reaction(neighbor: Neighbor, celebrity: Identity, outfit: Outfit) {
  live felt = hearts(game.season, celebrity, neighbor)

  if neighbor.recognize(outfit) == celebrity {
    <Thought of={celebrity} lean={0} stamp="TWO?!"/>
  } else if has_feelings(neighbor, celebrity) {
    <g class="popping feeling" class.cross={@felt < 0} aria-hidden="true">
      <path d="M-36 -4 H36 Q56 -4 56 16 V50 Q56 70 36 70 H16 L0 98 L-16 70 H-36 Q-56 70 -56 50 V16 Q-56 -4 -36 -4Z"/>
      <text y="46">"{signed(@felt)} ♥"</text>
    </g>
  }
}

// A screen reader is given the picture as one image, and so misses the hearts in it.
view SpokenFeelings(celebrity: Identity) {
  live believers = Neighbor.all.filter(it => has_feelings(it, celebrity))

  if @believers.is_empty() { return }
  <ul class="sr-only" aria-label="Hearts for {celebrity.label}">
    for neighbor in @believers {
      <li>"{neighbor.label} " <Hearts count={hearts(game.season, celebrity, neighbor)}/></li>
    }
  </ul>
}

fn has_feelings(neighbor: Neighbor, celebrity: Identity) -> Bool {
  not deeds_of(game.season, celebrity, neighbor).is_empty()
}

view Realization(memory: Memory) {
  <li class="paper remark realization">
    <NeighborPortrait neighbor={memory.witness}/>
    <div>
      <p class="said">"“Two of them? Then it was that crab who {script(memory.deed).gossip}!”"</p>
      <p class="about">
        <b>{memory.witness.label}</b>
        " moves it to you "
        <Hearts count={worth(game.season, memory)}/>
      </p>
    </div>
  </li>
}
