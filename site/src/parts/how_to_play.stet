// The rules, in the player's words.
import ../rules/calendar { Ball, Tide }
import ../rules/pearls { pearls_to_open }
import ../rules/votes { hearts_for_a_vote, votes_for_an_invitation }
import ../rules/wardrobe { Piece }
import ../words/names { timetable_entry }
import ../words/traits { where_to_find }
import ./notes { Notes }

pub view Basics() {
  <ol class="bare-list basics">
    <li>
      <b>"Dress up"</b>
      "Each neighbor goes by color, outline or smell alone, and takes you for the closest match among those they know."
    </li>
    <li>
      <b>"Pay five visits"</b>
      "Whoever you’re taken for gets the thanks and the blame, until that neighbor finds you out."
    </li>
    <li>
      <b>"Face the ball"</b>
      "The originals all turn up. Get found out for the right things, and {votes_for_an_invitation} votes of 6 will let you in."
    </li>
  </ol>
}

pub view HowToPlay(ball: Ball, on.close) {
  <Notes title="How to play" on.close={on.close()}>
    <Basics/>
    <h3>"Getting found out"</h3>
    <p>
      "A neighbor finds you out when the celebrity they take you for is in the same room, or when a"
      " piece shakes loose and you seem like someone else without it. Everything that they credited"
      " to that celebrity, good and bad, then moves to you. They tell nobody, and can be fooled again."
    </p>
    <h3>"Votes and promises"</h3>
    <p>
      "A neighbor votes for you if your own deeds add up to {hearts_for_a_vote} hearts or more. A promise is to wear"
      " something at the ball. If you come without that piece, its hearts count against you with"
      " each neighbor who knows that you made it."
    </p>
    <h3>"Errands and fates"</h3>
    <p>
      "Each season has an errand, which is about what you leave the originals with. It’s judged once"
      " you’ve been found out at the ball, and changes no heart or vote. An original’s reputation is"
      " the sum of the hearts that are still credited to them, and their fate is one of four."
    </p>
    <ul>
      <li>"Adored: left with thanks, and no blame"</li>
      <li>"Disgraced: left with blame, and no thanks"</li>
      <li>"Talked about: left with both, which don’t cancel out"</li>
      <li>"Untouched: left with neither"</li>
    </ul>
    <h3>"Pearls"</h3>
    <p>
      "Each season has three, which are won at the vote. They add up over plays, and you keep them"
      " when you turn back or start over. Any {pearls_to_open} of a season’s pearls open the next season."
    </p>
    <ul>
      <li>"Invited: {votes_for_an_invitation} votes or more"</li>
      <li>"Errand: invited, with the errand done"</li>
      <li>"Honor: all 6 votes"</li>
    </ul>
    <h3>"Striking out a visit"</h3>
    <p>
      "Gossip lists your visits. Strike one out, and it was never paid: the later ones each move up a"
      " tide, and meet that tide’s caller. There’s no redo, but you keep your pearls. A blunder has"
      " to stay for as long as a later visit wears its piece."
    </p>
    <h3>"Reading a chart"</h3>
    <p>
      "The dark dot is you, and each piece moves it. The color of its tile says who you’re closest"
      " to. A tie goes to the more famous. Under the chart are the faces that its neighbor knows,"
      " with that neighbor’s hearts for each."
    </p>
    <h3>"Where the originals will be, before the {ball.label}"</h3>
    <ul>
      for tide in Tide.all { <li>{timetable_entry(ball, tide)}</li> }
    </ul>
    <h3>"Where the locked pieces are"</h3>
    <ul>
      for piece in Piece.all.filter(it => not it.is_starter) {
        <li>"{piece.label}: {where_to_find(piece)}"</li>
      }
    </ul>
  </Notes>
}
