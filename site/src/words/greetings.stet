// What a host says when the crab comes in.
import ../rules/citizens { Identity, Neighbor }

pub table greeting(host: Neighbor, taken_for: Identity) -> Str {
  :polly   | :admiral => "Admiral! I’d know that shade of red anywhere."
  :polly   | :duchess => "Your Grace! So violet, and so early in the day."
  :polly   | :bishop  => "Bishop! You’re as golden as a good crust."
  :polly   | _        => "Oh, it’s the little beige one. Don’t touch the cake."
  :otto    | :admiral => "Tall and pointed. Good morning, Admiral."
  :otto    | :diva    => "Spikes all round! Madam, about your mail."
  :otto    | :taxman  => "I know that low, smooth shape. It’s all declared, sir."
  :otto    | _        => "Small, crab-shaped. Nothing for you today."
  :maureen | :admiral => "Is that gunpowder? Your usual, Admiral?"
  :maureen | :bishop  => "I smell incense. Side door as always, Bishop?"
  :maureen | :taxman  => "Damp paperwork. Everybody hide the till."
  :maureen | _        => "Smells like nobody in particular. What’ll it be?"
  :pablo   | :admiral => "That crimson! Admiral, do not move."
  :pablo   | :duchess => "I see twelve primary colors, Your Grace, and you are the best four."
  :pablo   | :taxman  => "Ah, that bureaucratic green. I have sold nothing, I swear."
  :pablo   | _        => "Beige. How brave."
  :shelley | :duchess => "Two hundred eyes, and each one sees a frill. Your Grace!"
  :shelley | :bishop  => "So tall, so smooth. Stand up, everyone, it’s the Bishop."
  :shelley | :diva    => "That silhouette! We are not worthy, madam."
  :shelley | _        => "If you’ve come about the castanets, the post is filled."
  :finn    | :duchess => "I smelled the perfume a mile off, Your Grace. Really, a mile."
  :finn    | :diva    => "Throat lozenges! It’s her! Everyone act normal."
  :finn    | :taxman  => "That’s either gangrene or the Revenue. Ah, good morning."
  :finn    | _        => "You smell like a healthy crab. Visiting hours are nearly over."
}

test "a host has a different greeting for everyone it knows" {
  host = each(Neighbor.all)
  expect Set.of(host.acquaintances().map(it => "{greeting(host, it)}")).size == 4
}
