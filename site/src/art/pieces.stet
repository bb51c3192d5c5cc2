// The things that the crab can wear. Pieces for the head and the back are drawn where they sit on
// the crab, and pieces for the claws are drawn around the spot where they're held.
import ../rules/wardrobe { Piece }
import ./shapes { Limb, Spots, star }

// A piece by itself, as in the wardrobe.
pub view Swatch(piece: Piece) {
  live frame = match piece.slot {
    :head => "-80 -200 160 140"
    :back => "-135 -215 270 230"
    :claws => "-46 -64 92 92"
  }

  <svg class="swatch inked" viewBox={@frame} aria-hidden="true"><Drawing piece={piece}/></svg>
}

pub view Drawing(piece: Piece) {
  <g data-piece={piece.name}>
    match piece {
      :fire_sponge => <FireSponge/>
      :tube_sponge => <TubeSponge/>
      :sea_lettuce => <SeaLettuce/>
      :sugar_kelp => <SugarKelp/>
      :urchin => <Urchin/>
      :staghorn => <Staghorn/>
      :kelp_cloak => <KelpCloak/>
      :violet_frill => <VioletFrill/>
      :barrel_sponge => <BarrelSponge/>
      :smoked_wrack => <SmokedWrack/>
      :pom_poms => <PomPom/>
      :sea_mint => <SeaMint/>
      :vent_stones => <VentStone/>
      :gilded_weed => <GildedWeed/>
      :sand_dollars => <SandDollar/>
    }
  </g>
}

view FireSponge() {
  <path
    fill="#e5402f"
    d="M-74 -80 Q-52 -98 -48 -128 L-34 -126 L-30 -156 L-14 -150 L0 -182 L14 -150 L30 -156 L34 -126 L48 -128 Q52 -98 74 -80 Q0 -98 -74 -80Z"
  />
  <Spots
    color="#a52420"
    at={[(-32, -106, 6), (-10, -132, 5), (2, -106, 4), (-2, -154, 3), (42, -100, 4)]}
  />
  <path fill="#ffd45c" transform="translate(20 -118)" d={star(5, 6.0, 14.0)}/>
}

view TubeSponge() {
  for side in [-1, 1] {
    <g transform="scale({side} 1)">
      <path fill="#eab02c" d="M10 -86 L16 -150 Q30 -160 44 -146 Q42 -110 34 -82Z"/>
      <ellipse fill="#a8701a" cx="30" cy="-149" rx="13" ry="6"/>
    </g>
  }
  <path fill="#fbcb45" d="M-16 -82 Q-24 -130 -18 -182 H18 Q24 -130 16 -82 Q0 -78 -16 -82Z"/>
  <ellipse fill="#a8701a" cy="-182" rx="18" ry="8"/>
  <Spots color="#d9981f" at={[(-6, -156, 4), (7, -136, 3), (-5, -116, 4), (6, -98, 3)]}/>
}

view SeaLettuce() {
  <path fill="#3f9e4d" d="M-40 -92 C-46 -140 46 -140 40 -92Z"/>
  <path fill="none" stroke="#9be07f" d="M0 -98 V-120 M0 -104 L-16 -114 M0 -104 L16 -114"/>
  <path
    fill="#6cc75a"
    d="M-72 -84 Q-70 -102 -48 -98 Q-34 -108 -18 -99 Q0 -108 18 -99 Q34 -108 48 -98 Q70 -102 72 -84 Q58 -72 44 -82 Q30 -74 16 -83 Q0 -76 -16 -83 Q-30 -74 -44 -82 Q-58 -72 -72 -84Z"
  />
}

view SugarKelp() {
  <path fill="#f48fc0" d="M-54 -84 C-64 -152 64 -152 54 -84 Q0 -74 -54 -84Z"/>
  <path
    fill="#fff0f7"
    d="M-50 -108 C-34 -144 34 -144 50 -108 Q42 -94 30 -106 Q18 -88 4 -104 Q-10 -90 -22 -105 Q-38 -92 -50 -108Z"
  />
  <Spots color="#f48fc0" at={[(-24, -118, 3), (0, -117, 3), (24, -119, 3)]}/>
  <circle fill="#e5405f" cy="-143" r="11"/>
}

view Urchin() {
  <g transform="translate(0 -118)">
    <path fill="#4b47b8" d={star(15, 22.0, 52.0)}/>
    <circle fill="#6a63dc" r="27"/>
    <Spots color="#fff" at={[(-9, -3, 6), (9, -3, 6)]}/>
    <Spots color="#22304a" at={[(-9, -1, 3), (9, -1, 3)]}/>
    <path fill="none" d="M-6 13 Q0 8 6 13"/>
  </g>
}

view Staghorn() {
  for side in [-1, 1] {
    <g transform="scale({side} 1)">
      <Limb
        color="#f58a3c"
        width={10}
        d="M6 -40 L48 -112 L60 -176 M48 -112 L82 -152 L112 -166 M82 -152 L86 -188 M55 -148 L34 -172 M30 -62 L100 -62 L126 -84 M100 -62 L124 -44"
      />
    </g>
  }
}

view KelpCloak() {
  <path
    fill="#4f7d3a"
    d="M0 -112 C-70 -112 -112 -70 -124 -6 Q-106 -18 -94 -2 Q-76 -16 -62 -2 Q-30 -16 0 -4 Q30 -16 62 -2 Q76 -16 94 -2 Q106 -18 124 -6 C112 -70 70 -112 0 -112Z"
  />
  <path
    fill="none"
    stroke="#86b35a"
    d="M-20 -102 Q-84 -84 -102 -22 M-10 -96 Q-50 -70 -58 -20 M0 -96 V-18 M10 -96 Q50 -70 58 -20 M20 -102 Q84 -84 102 -22"
  />
}

view VioletFrill() {
  <g transform="translate(0 -64) scale(1 0.52)">
    <path fill="#7d4fd1" d={star(22, 108.0, 132.0)}/>
    <path fill="#b48cf2" d={star(22, 80.0, 100.0)}/>
  </g>
}

view BarrelSponge() {
  <path fill="#3586d6" d="M-44 -40 C-84 -100 -80 -160 -62 -190 H62 C80 -160 84 -100 44 -40Z"/>
  <path
    fill="none"
    stroke="#7fbdf2"
    d="M-46 -170 Q-58 -120 -32 -60 M-16 -166 Q-20 -110 -10 -56 M16 -166 Q20 -110 10 -56 M46 -170 Q58 -120 32 -60"
  />
  <ellipse fill="#1d4d8f" cy="-190" rx="62" ry="15"/>
}

view SmokedWrack() {
  for side in [-1, 1] {
    <g transform="scale({side} 1)">
      <Limb color="#a9793a" width={15} d="M0 -64 Q60 -84 122 -62 M0 -50 Q70 -54 120 -30"/>
      <Spots
        color="#e6bd6c"
        at={[(76, -72, 5), (100, -68, 5), (118, -63, 4), (88, -42, 5), (112, -33, 5)]}
      />
      <path class="smoke" d="M122 -80 q-10 -12 0 -24 t0 -24"/>
    </g>
  }
}

view PomPom() {
  <g transform="translate(0 -12)">
    <path fill="#e8479b" d={star(13, 18.0, 33.0)}/>
    <path class="flat" fill="#ffa6d2" d={star(9, 9.0, 19.0)}/>
  </g>
}

view SeaMint() {
  <Limb color="#2c9c82" width={3} d="M0 14 V-36"/>
  for y in [0, -20] {
    <path
      fill="#63dcb4"
      transform="translate(0 {y})"
      d="M0 0 Q-24 4 -28 -16 Q-6 -20 0 0 Q6 -20 28 -16 Q24 4 0 0Z"
    />
  }
  <path fill="#a2f0d3" d="M0 -30 Q-14 -44 0 -60 Q14 -44 0 -30Z"/>
}

view VentStone() {
  <path class="smoke" d="M-6 -26 q-9 -9 0 -17 t0 -17 M9 -26 q-7 -7 0 -14 t0 -12"/>
  <path fill="#5d4448" d="M-22 2 L-15 -18 L8 -22 L23 -6 L16 13 L-10 15Z"/>
  <path fill="none" stroke="#ff7442" d="M-12 -8 L-1 -3 L7 -13 M-1 -3 L4 8"/>
}

view GildedWeed() {
  <Limb
    color="#ffd23f"
    width={4}
    d="M0 14 V-50 M0 -2 L-24 -22 M0 -2 L24 -22 M0 -22 L-16 -42 M0 -22 L16 -42"
  />
  <path class="flat" fill="#fff3b8" transform="translate(28 -46)" d={star(4, 3.0, 11.0)}/>
}

view SandDollar() {
  <g transform="translate(0 -12)">
    <circle fill="#f3dd9a" r="26"/>
    <path class="flat" fill="#bd9846" d={star(5, 5.0, 19.0)}/>
  </g>
}
