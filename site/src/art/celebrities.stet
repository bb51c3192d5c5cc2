// The five originals. Each has the color and the outline that the rules give it.
import ./shapes { Eye, Limb, Spots, star }

// A spiny lobster: red, tall and spiky.
pub view Admiral() {
  for side in [-1, 1] {
    <g transform="scale({side} 1)">
      <Limb color="#e5402f" width={3} d="M14 -128 Q70 -132 82 -204"/>
      <path fill="#c93026" d="M26 -96 L48 -80 L32 -74 L46 -58 L28 -54 L40 -38 L20 -34Z"/>
      <Limb color="#e5402f" d="M30 -102 Q56 -98 64 -72"/>
      <path
        fill="#e5402f"
        d="M62 -78 C46 -70 50 -44 60 -38 L66 -54 L76 -42 C86 -54 80 -78 62 -78Z"
      />
    </g>
  }
  <path fill="#c93026" d="M-14 -30 L-44 -2 L-18 -6 L0 2 L18 -6 L44 -2 L14 -30Z"/>
  <path fill="#e5402f" d="M-30 -108 Q-38 -56 -16 -24 H16 Q38 -56 30 -108Z"/>
  <path fill="none" d="M-26 -52 Q0 -44 26 -52 M-21 -38 Q0 -31 21 -38"/>
  <Limb color="#2e4f9e" width={7} d="M-25 -100 L25 -64"/>
  <path fill="#ffd45c" transform="translate(-13 -72)" d={star(6, 5.0, 10.0)}/>
  <path
    fill="#ffd45c"
    d="M-46 -100 Q-36 -118 -20 -106 L-24 -96Z M46 -100 Q36 -118 20 -106 L24 -96Z"
  />
  <ellipse fill="#ee5542" cy="-130" rx="31" ry="29"/>
  <path
    fill="#27355c"
    d="M-62 -146 Q-40 -154 -28 -180 Q0 -206 28 -180 Q40 -154 62 -146 Q0 -160 -62 -146Z"
  />
  <path fill="#ffd45c" transform="translate(0 -174)" d={star(8, 7.0, 12.0)}/>
  <Eye x={-12} y={-136} size={9}/>
  <Eye x={12} y={-136} size={9}/>
  <path
    fill="#fff"
    d="M0 -123 Q-14 -128 -22 -118 Q-30 -114 -36 -122 Q-32 -102 0 -114 Q32 -102 36 -122 Q30 -114 22 -118 Q14 -128 0 -123Z"
  />
}

// A sea slug: violet, wide and frilled.
pub view Duchess() {
  <g transform="translate(0 -34) scale(1 0.38)">
    <path fill="#7d4fd1" d={star(20, 76.0, 96.0)}/>
    <path fill="#b48cf2" d={star(20, 56.0, 70.0)}/>
  </g>
  <Limb color="#ff9a56" d="M-20 -112 Q-24 -132 -38 -144 M20 -112 Q24 -132 38 -144"/>
  <path
    fill="#9a6be8"
    d="M-42 -30 Q-30 -56 -36 -84 C-38 -130 38 -130 36 -84 Q30 -56 42 -30 Q0 -16 -42 -30Z"
  />
  <path fill="#ffd45c" d="M-17 -115 L-20 -136 L-9 -127 L0 -144 L9 -127 L20 -136 L17 -115Z"/>
  <Eye x={-14} y={-92}/>
  <Eye x={14} y={-92}/>
  <path fill="#c9a9fa" d="M-24 -93 A10 10 0 0 1 -4 -93Z M4 -93 A10 10 0 0 1 24 -93Z"/>
  <path fill="#e8479b" stroke-width="2" d="M-9 -71 Q-4 -78 0 -74 Q4 -78 9 -71 Q0 -63 -9 -71Z"/>
  <Spots
    color="#fff"
    at={[
      (-29, -58, 5), (-20, -51, 5), (-10, -47, 5), (0, -45, 6), (10, -47, 5), (20, -51, 5),
      (29, -58, 5),
    ]}
  />
}

// A seahorse: gold, tall and smooth.
pub view Bishop() {
  <Limb color="#c98a2b" width={4} d="M54 0 V-130 C54 -160 84 -156 80 -136 Q76 -126 67 -134"/>
  <Limb color="#f5bd36" width={13} d="M6 -48 C20 -24 10 -6 -8 -8 C-26 -12 -20 -34 -8 -26"/>
  <path fill="#f5bd36" d="M-12 -122 C-48 -92 -34 -48 0 -38 C28 -42 36 -84 20 -122Z"/>
  <path fill="none" stroke="#c98a2b" d="M-25 -90 H-8 M-25 -76 H-8 M-20 -62 H-5"/>
  <Limb color="#8d3fa8" width={8} d="M12 -110 Q16 -84 12 -58"/>
  <Limb color="#f5bd36" width={7} d="M28 -90 Q40 -80 54 -88"/>
  <path
    fill="#fbcb45"
    d="M-22 -142 C-18 -170 32 -168 30 -136 C28 -110 -4 -106 -18 -118 L-46 -114 Q-54 -124 -46 -134Z"
  />
  <path fill="#fff6dc" d="M-20 -152 Q-30 -184 5 -210 Q40 -184 30 -152Z"/>
  <path fill="none" stroke="#e0a526" stroke-width="6" d="M5 -196 V-160 M-7 -180 H17"/>
  <Eye x={-8} y={-137} size={8}/>
  <Eye x={12} y={-137} size={9}/>
}

// A pufferfish: blue-green, and spiky all round.
pub view Diva() {
  <g transform="translate(0 -86)">
    <path fill="#15808f" d={star(18, 56.0, 82.0)}/>
    <circle fill="#27b3bd" r="60"/>
    <path class="flat" fill="#b5f0e8" d="M-54 22 Q0 -2 54 22 A58 58 0 0 1 -54 22Z"/>
    <Eye x={-22} y={-16} size={14}/>
    <Eye x={22} y={-16} size={14}/>
    <path fill="none" d="M-33 -26 l-9 -6 M-26 -30 l-5 -9 M33 -26 l9 -6 M26 -30 l5 -9"/>
    <path fill="#5c1c33" d="M-24 10 Q0 16 24 10 Q20 40 0 40 Q-20 40 -24 10Z"/>
    <path class="flat" fill="#f0708f" d="M-12 34 Q0 22 12 34 Q0 42 -12 34Z"/>
    <path fill="#ff9ec7" transform="translate(38 -54)" d={star(7, 13.0, 21.0)}/>
    <Spots color="#ffd45c" at={[(38, -54, 6)]}/>
  </g>
}

// A turtle: green, wide and smooth.
pub view Taxman() {
  <path
    fill="#8fc46a"
    d="M-58 -36 Q-92 -22 -92 -2 Q-60 -2 -36 -26Z M58 -36 Q92 -22 92 -2 Q60 -2 36 -26Z"
  />
  <path fill="#43883f" d="M-86 -34 C-80 -122 80 -122 86 -34 Q0 -10 -86 -34Z"/>
  <path
    fill="none"
    stroke="#8fc46a"
    d="M-76 -48 L-52 -52 L-42 -72 L-50 -82 M76 -48 L52 -52 L42 -72 L50 -82 M-52 -52 L-42 -34 M52 -52 L42 -34"
  />
  <path fill="#fff" d="M-20 -44 L-14 -22 H14 L20 -44Z"/>
  <path fill="#c8362b" d="M0 -40 L-7 -16 L0 -8 L7 -16Z"/>
  <ellipse fill="#a3d37c" cy="-66" rx="34" ry="30"/>
  <path fill="#38404f" d="M-26 -92 C-28 -130 28 -130 26 -92Z"/>
  <Limb color="#38404f" width={2} d="M-38 -93 Q0 -86 38 -93"/>
  <Eye x={-14} y={-70}/>
  <Eye x={14} y={-70}/>
  <path fill="none" d="M-4 -71 H4 M-24 -71 H-33 M24 -71 H33 M-10 -48 Q0 -53 10 -48"/>
  <path fill="none" d="M56 -28 v-8 h16 v8"/>
  <rect fill="#9a6638" x="42" y="-28" width="44" height="29" rx="4"/>
}
