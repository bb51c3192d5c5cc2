// How the evening ends.
import ../rules/calendar { Ball }
import ../rules/citizens { Identity }
import ../rules/originals { Fate }
import ../rules/votes { Ending }

pub table headline(ending: Ending) -> Str {
  :turned_away    => "Not on the list"
  :invited        => "You are invited"
  :guest_of_honor => "Guest of honor"
}

pub table last_word(ending: Ending, ball: Ball) -> Str {
  :turned_away    | _         => "You watch the ball through a gap in the coral. It looks lovely. A passing wrasse mistakes you for a shrub, and you let him."
  :invited        | :reef     => "The card is made out to “The Crab”. It’s the first thing that you have ever been given under your own name. You dance sideways until dawn."
  :invited        | :scandal  => "The card is made out to “The Crab, allegedly”. Yours is the one name on the list that the Gazette has nothing on. You dance sideways past its photographer."
  :invited        | :treasury => "The card is made out to “The Crab”, in triplicate. You keep the pink copy, and declare the canapés. You dance sideways until the books close."
  :invited        | :bare     => "The card is blank, in keeping with the theme, but everyone knows that it’s yours. You dance sideways in a bit of a draft."
  :invited        | :costume  => "The card says “Come as anyone”, and someone has added “but we’ll know”. Three guests have come as you. You dance sideways with them all."
  :guest_of_honor | _         => "You lead the first waltz, and the whole reef goes sideways after you. By next season, the Admiral is wearing a sponge in the hope of being mistaken for you."
}

pub const last_word_of_all = "Fifteen pearls, and every one in your own name. The whole reef now knows you by color, by outline and by smell. On Tuesday the Admiral was mistaken for you in the Bakery. He had the cake put on your bill."

pub fn announcement(celebrity: Identity) -> Str {
  match celebrity {
    :admiral => "He has been at sea all week, like everyone else, and is expecting a quiet evening."
    :duchess => "She set out on Monday, being a slug, and has heard no news on the way."
    :bishop => "He has spent the week in silent retreat, holding on to a piece of grass."
    :diva => "She has been resting her voice in a dark cave, and speaking to nobody."
    :taxman =>
      "He has been at his desk since March. He is used to people having strong feelings about him."
    :you => "You have been here all along."
  }
}

pub table fate_name(fate: Fate) -> Str {
  :untouched    => "Untouched"
  :adored       => "Adored"
  :talked_about => "Talked about"
  :disgraced    => "Disgraced"
}

// What becomes of an original afterward. One who is untouched may still have had remarks that are
// worth no hearts, so the words mustn't deny those.
pub table afterlife(celebrity: Identity, fate: Fate) -> Str {
  :admiral | :untouched    => "The Admiral tells his story about the lobster pot, twice, and goes home happy."
  :admiral | :adored       => "The Admiral remembers none of it, but it does sound like him. He accepts a medal."
  :admiral | :talked_about => "The Admiral is toasted and challenged to a duel. He gets the two appointments mixed up."
  :admiral | :disgraced    => "The Admiral court-martials himself, finds the evidence overwhelming, and is now a Rear Admiral."
  :duchess | :untouched    => "Nobody has thanked or blamed the Duchess for a thing. She is furious."
  :duchess | :adored       => "The Duchess learns that she is kind. She finds it exhausting, but it’s too late now."
  :duchess | :talked_about => "The Duchess is cut dead by half the room and hugged by the rest. She prefers the first half."
  :duchess | :disgraced    => "The Duchess flees the scandal at top speed. She should reach the door by spring."
  :bishop  | :untouched    => "The Bishop has one small sherry and is home by nine."
  :bishop  | :adored       => "The Bishop was apparently in two places at once. Steps are being taken to make him a saint."
  :bishop  | :talked_about => "The Bishop concludes that he moves in mysterious ways."
  :bishop  | :disgraced    => "The Bishop hears his own confession, and is shocked."
  :diva    | :untouched    => "The Diva inflates in the doorway until someone notices her."
  :diva    | :adored       => "The Diva has never done a thing for anyone, and takes eleven curtain calls for it."
  :diva    | :talked_about => "The Diva gets mixed reviews for a performance that she never gave. She sues both sides."
  :diva    | :disgraced    => "The Diva deflates, slowly, on one long and perfect high C."
  :taxman  | :untouched    => "The Taxman counts the canapés, and makes a note."
  :taxman  | :adored       => "The Taxman has never been thanked before. He has to go inside his shell for a while."
  :taxman  | :talked_about => "The Taxman enters the thanks in one column and the abuse in another, and starts to audit himself."
  :taxman  | :disgraced    => "The Taxman is loathed slightly more than usual. He puts it down to a job well done."
  :you     | _             => "You get what the vote gives you."
}
