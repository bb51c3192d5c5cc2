// The pearls, each kind of which has its own color.
import ../rules/pearls { Prize }

table luster(prize: Prize) -> Literal {
  :invited => "#ffffff"
  :errand  => "#ffb3d1"
  :honor   => "#ffd45c"
}

// A pearl around the origin.
pub view PearlFigure(prize: Prize) {
  <g class="inked">
    <circle fill={luster(prize)} r="16"/>
    <path class="flat" fill="#22304a22" d="M13 -6 A14.5 14.5 0 0 1 -9 11 A19 19 0 0 0 13 -6Z"/>
    <circle class="flat" fill="#fff" cx="-5" cy="-6" r="4"/>
  </g>
}

// A pearl to go beside its name, or the gap where it will go.
pub view PearlIcon(prize: Prize, is_won: Bool = true) {
  <svg class="pearl-icon" viewBox="-19 -19 38 38" aria-hidden="true">
    if is_won {
      <PearlFigure prize={prize}/>
    } else {
      <circle fill="none" stroke="#8a8f9c" stroke-width="2.5" stroke-dasharray="5 5" r="15"/>
    }
  </svg>
}
