// Seasons for the tests of the rules to share.
import ./calendar { Ball }
import ./deeds { Deed }
import ./pearls { Pearl, Prize }
import ./season { Season }
import ./wardrobe { Outfit }

pub const bare = Outfit {}

pub fn play(moves: [(Outfit, Deed)], ball: Ball = :reef) -> Season {
  var played = Season(ball)
  for (outfit, deed) in moves { played.visit(outfit, deed) }
  played
}

pub fn five_chores() -> Season {
  play([
    (bare, :sweep_crumbs),
    (bare, :lick_stamps),
    (bare, :wash_glasses),
    (bare, :rinse_brushes),
    (bare, :turn_pages),
  ])
}

// The last visit is the promise to escort the mail, which Otto hosts and Maureen looks on at.
pub fn chores_and_a_promise(outfit: Outfit) -> Season {
  play([
    (bare, :sweep_crumbs),
    (bare, :rinse_brushes),
    (bare, :turn_pages),
    (bare, :roll_bandages),
    (outfit, :escort_mail),
  ])
}

pub const perfect_moves: List<(Outfit, Deed)> = [
  (Outfit { head: :fire_sponge, back: :violet_frill, claws: :vent_stones }, :order_queue),
  (Outfit { head: :fire_sponge, back: :kelp_cloak, claws: :sea_mint }, :lend_bells),
  (Outfit { head: :tube_sponge, back: :kelp_cloak }, :enter_tuba),
  (Outfit { head: :fire_sponge, back: :violet_frill, claws: :pom_poms }, :declare_genius),
  (Outfit { head: :fire_sponge, back: :staghorn, claws: :vent_stones }, :escort_mail),
]

pub const perfect_ball_outfit = Outfit { head: :fire_sponge, back: :staghorn, claws: :vent_stones }

// Five visits after which the season's errand can be done, with an invitation.
pub fn errand_visits(ball: Ball) -> Season {
  moves: List<(Outfit, Deed)> = match ball {
    :reef => [
      (bare, :climb_cake),
      (Outfit { back: :kelp_cloak }, :wash_glasses),
      (Outfit { head: :fire_sponge, claws: :vent_stones }, :stop_brawl),
      (Outfit { head: :sugar_kelp, back: :violet_frill }, :declare_genius),
      (Outfit { head: :tube_sponge }, :enter_tuba),
    ]
    :scandal => [
      (Outfit { head: :fire_sponge, claws: :vent_stones }, :stop_brawl),
      (bare, :climb_cake),
      (Outfit { head: :fire_sponge, back: :kelp_cloak }, :skip_bill),
      (Outfit { back: :staghorn }, :enter_tuba),
      (Outfit { head: :fire_sponge }, :lick_stamps),
    ]
    :treasury => [
      (bare, :climb_cake),
      (Outfit { head: :tube_sponge, claws: :sea_mint }, :fund_arts),
      (Outfit { head: :sugar_kelp, back: :kelp_cloak }, :untax_ink),
      (Outfit { head: :sugar_kelp }, :hold_wedding),
      (Outfit { back: :staghorn }, :sing_aria),
    ]
    :bare => [
      (Outfit { back: :violet_frill }, :declare_genius),
      (bare, :enter_tuba),
      (Outfit { back: :violet_frill, claws: :vent_stones }, :climb_cake),
      (Outfit { back: :violet_frill }, :demand_encore),
      (Outfit { head: :fire_sponge, claws: :vent_stones }, :stop_brawl),
    ]
    :costume => [
      (Outfit { head: :sea_lettuce }, :climb_cake),
      (Outfit { back: :staghorn }, :enter_tuba),
      (Outfit { head: :fire_sponge }, :escort_mail),
      (Outfit { head: :sea_lettuce }, :fund_arts),
      (Outfit { head: :sugar_kelp, back: :staghorn, claws: :pom_poms }, :lead_exercises),
    ]
  }

  play(moves, ball: ball)
}

// What those visits win in the first season.
pub const reef_pair =
  Set.of([Pearl { ball: :reef, prize: :invited }, Pearl { ball: :reef, prize: :errand }])

pub const every_pearl = Ball.all.flat_map(ball => Prize.all.map(prize => Pearl { ball, prize }))
