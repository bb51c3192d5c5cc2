// Seasons for the tests of the rules to share.
import ./calendar { Ball }
import ./deeds { Deed }
import ./season { Season }
import ./wardrobe { Outfit }

pub const bare = Outfit {}

pub fn play(moves: [(Outfit, Deed)], ball: Ball = :reef) -> Season {
  var played = Season(ball)
  for (outfit, deed) in moves { played.visit(outfit, deed) }
  played
}

pub fn five_chores() -> Season {
  play([
    (bare, :sweep_crumbs),
    (bare, :lick_stamps),
    (bare, :wash_glasses),
    (bare, :rinse_brushes),
    (bare, :turn_pages),
  ])
}

// The last visit is the promise to escort the mail, which Otto hosts and Maureen looks on at.
pub fn chores_and_a_promise(outfit: Outfit) -> Season {
  play([
    (bare, :sweep_crumbs),
    (bare, :rinse_brushes),
    (bare, :turn_pages),
    (bare, :roll_bandages),
    (outfit, :escort_mail),
  ])
}

pub const perfect_moves: List<(Outfit, Deed)> = [
  (Outfit { head: :fire_sponge, back: :violet_frill, claws: :vent_stones }, :order_queue),
  (Outfit { head: :fire_sponge, back: :kelp_cloak, claws: :sea_mint }, :lend_bells),
  (Outfit { head: :tube_sponge, back: :kelp_cloak }, :enter_tuba),
  (Outfit { head: :fire_sponge, back: :violet_frill, claws: :pom_poms }, :declare_genius),
  (Outfit { head: :fire_sponge, back: :staghorn, claws: :vent_stones }, :escort_mail),
]

pub const perfect_ball_outfit = Outfit { head: :fire_sponge, back: :staghorn, claws: :vent_stones }
