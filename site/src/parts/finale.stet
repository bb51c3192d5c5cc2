// The picture and the last word for a crab who has won every pearl.
import math
import ../art/cast { IdentityFigure }
import ../art/crab { Crab }
import ../art/jewels { PearlFigure }
import ../art/scenery { BallroomScenery }
import ../game
import ../rules/citizens { Identity }
import ../rules/pearls { Prize, pearl_count, total_won }
import ../rules/wardrobe { Outfit }
import ../words/endings { last_word_of_all }
import ./stage { Thought }

// Where each original stands.
const admirers: List<(Identity, Int)> = [
  (:bishop, 50), (:admiral, 160), (:taxman, 280), (:diva, 690), (:duchess, 820),
]

// This draws nothing until the last pearl is won.
pub view Finale() {
  if total_won(game.pearls) != pearl_count { return }
  <section class="paper finale">
    <svg
      class="stage"
      viewBox="0 0 900 400"
      role="img"
      aria-label="The five originals gaze at the crab, who holds up a string of fifteen pearls"
    >
      <BallroomScenery/>
      for (original, x) in admirers key original {
        <g transform="translate({x} 372) scale(0.72)"><IdentityFigure identity={original}/></g>
      }
      <g transform="translate(160 140) scale(0.74)"><Thought of={:you} lean={0}/></g>
      <g transform="translate(690 172) scale(0.74)"><Thought of={:you} lean={0}/></g>
      <g transform="translate(480 382) scale(1.3)"><Crab outfit={Outfit {}}/></g>
      for i in 0..pearl_count {
        angle = math.pi * F64(i) / F64(pearl_count - 1)
        <g transform="translate({480.0 - 126.0 * angle.cos()} {222.0 - 150.0 * angle.sin()}) scale(0.9)">
          <PearlFigure prize={Prize.all[i % Prize.all.size]}/>
        </g>
      }
    </svg>
    <div>
      <h3>"Mistaken for nobody"</h3>
      <p>{last_word_of_all}</p>
    </div>
  </section>
}
