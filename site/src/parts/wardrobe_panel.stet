// The racks from which the player dresses the crab.
import icons { Icon }
import ../art/pieces { Swatch }
import ../game
import ../rules/wardrobe { Piece, Slot }
import ../words/traits { describe_fully, where_to_find }

pub view Wardrobe() {
  <section class="paper wardrobe" aria-label="Wardrobe">
    for slot in Slot.all { <Rack slot={slot}/> }
  </section>
}

view Rack(slot: Slot) {
  live worn = game.outfit.at(slot)

  <fieldset>
    <legend>{slot.label}</legend>
    <div class="rack">
      <label class="tile" data-tip="Nothing">
        <input
          type="radio"
          name="slot-{slot.name}"
          aria-label="Bare {slot.name}"
          checked={@worn is none}
          on.change={game.take_off(slot)}
        />
        <Icon name={icons.ban}/>
      </label>
      for piece in Piece.all.filter(it => it.slot == slot) { <Tile piece={piece}/> }
    </div>
    <p class="wearing">
      if @worn is some(piece) {
        <b>{piece.label}</b>
        " {describe_fully(piece)}"
      } else {
        "Nothing but shell"
      }
    </p>
  </fieldset>
}

view Tile(piece: Piece) {
  live is_owned = game.season.owns(piece)
  live tip = if @is_owned { describe_fully(piece) } else { where_to_find(piece) }

  <label class="tile" class.locked={not @is_owned} data-tip="{piece.label}: {@tip}">
    <input
      type="radio"
      name="slot-{piece.slot.name}"
      aria-label={piece.label}
      disabled={not @is_owned}
      checked={game.outfit.has(piece)}
      on.change={game.put_on(piece)}
    />
    <Swatch piece={piece}/>
    if not @is_owned { <Icon name={icons.lock} class="padlock"/> }
  </label>
}
