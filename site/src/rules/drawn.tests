// Seasons drawn at random, for the tests that compare the page with the rules.
import random
import ./calendar { Ball }
import ./citizens { celebrities }
import ./deeds { Deed, Place }
import ./memories { Memory, memories }
import ./originals { fate, pieces_owed }
import ./promises { is_broken_promise }
import ./season { Season }
import ./votes { ending }
import ./wardrobe { Outfit, Piece }

// Things that a screen could get wrong, and that a handful of random seasons might not have.
pub type Twist =
  | slip_moves_earlier_deed
  | double_moves_earlier_deed
  | found_out_again
  | fooled_again
  | promise_reclaimed_and_broken
  | promise_broken_to_onlooker_who_knew
  | promise_held_by_onlooker_alone
  | thanked_and_blamed
  | invited
  | original_owes_claw_piece

// Draws until a season has the twist. Each twist has seeds of its own, and the twists take the
// balls in turn.
pub fn season_with(twist: Twist) -> Season {
  for attempt in 0..5000 {
    season = drawn_season(attempt * Twist.all.size + Int(twist))
    if has(season, twist) { return season }
  }

  panic("no season was drawn with {twist.name}")
}

fn has(season: Season, twist: Twist) -> Bool {
  all = memories(season)
  match twist {
    :slip_moves_earlier_deed =>
      all.any(it => it.evidence is some(:slip(tide, _)) and tide != it.tide)
    :double_moves_earlier_deed =>
      all.any(it => it.evidence is some(:double(tide)) and tide != it.tide)
    :found_out_again => any_two(
      all,
      (a, b) => is_seen_on_visit(a) and is_seen_on_visit(b) and a.evidence != b.evidence,
    )
    :fooled_again => any_two(
      all,
      (a, b) => a.taken_for == b.taken_for and is_seen_on_visit(a) and b.evidence is none,
    )
    :promise_reclaimed_and_broken =>
      all.any(it => it.evidence is some(:double_at_ball) and is_broken_promise(season, it))
    :promise_broken_to_onlooker_who_knew =>
      all.any(it => it.taken_for == :you and is_broken_promise(season, it))
    :promise_held_by_onlooker_alone =>
      all.chunks(2).any(pair => is_held_by_onlooker_alone(pair[0], pair[1]))
    :thanked_and_blamed => celebrities.any(it => fate(season, it) == :talked_about)
    :invited => ending(season) == :invited
    :original_owes_claw_piece =>
      celebrities.any(it => pieces_owed(season, it).any(piece => piece.slot == :claws))
  }
}

// Whether any two of one witness's memories are related in this way.
fn any_two(all: [Memory], are_related: fn(Memory, Memory) -> Bool) -> Bool {
  all.any(a => all.any(b => a.witness == b.witness and are_related(a, b)))
}

fn is_seen_on_visit(memory: Memory) -> Bool { memory.evidence is some(:slip(_, _) | :double(_)) }

fn is_held_by_onlooker_alone(host: Memory, onlooker: Memory) -> Bool {
  host.deed.kind is :promise(_) and host.credited_to() == :you and onlooker.credited_to() != :you
}

// A whole season, ball and all. Any can be drawn, but those that go back to a place or an outfit
// are likelier, since little happens in the others.
pub fn drawn_season(seed: Int) -> Season {
  var dice = random.new(u64(seed)), played = Season(Ball.all[seed % Ball.all.size])
  while played.ball_outfit is none {
    worn = drawn_outfit(edit dice, played)
    if played.tide() is none {
      played.enter_ball(worn) catch _ { panic("the outfit is wearable") }
    } else {
      played.visit(worn, drawn_deed(edit dice, played)) catch _ { continue }
    }
  }

  played
}

fn drawn_outfit(edit dice: random.Rng, played: Season) -> Outfit {
  if played.visits.get(dice.below(8)) is some(earlier) { return earlier.outfit }
  var worn = Outfit {}
  for _ in 0..4 {
    worn = played.wearable(worn.wearing(Piece.all[dice.below(Piece.all.size)]))
  }

  worn
}

// Most deeds are refused to most outfits, so those that are open to anyone are drawn less often.
fn drawn_deed(edit dice: random.Rng, played: Season) -> Deed {
  place = played.visits.get(dice.below(8))?.deed.place else Place.all[dice.below(Place.all.size)]
  deeds = place.deeds().filter(deed => deed.needs is not none or dice.below(4) == 0)
  deeds[dice.below(deeds.size)]
}
