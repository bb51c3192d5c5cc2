// The six neighbors. Those who are drawn from the side face right.
import ./shapes { Eye, Limb, Spots }

// A parrotfish in a baker's hat.
pub view Polly() {
  <path fill="#f078a8" d="M-48 -80 L-92 -116 Q-76 -80 -92 -44Z M-28 -42 Q-30 -12 -8 -14 L10 -36Z"/>
  <path fill="#46c7b2" d="M-58 -80 C-36 -142 58 -148 68 -80 C58 -16 -36 -22 -58 -80Z"/>
  <path
    fill="none"
    stroke="#f9b1d4"
    d="M-28 -100 q-12 9 0 18 q-12 9 0 18 M-10 -110 q-12 9 0 18 M-40 -90 q-9 9 0 18"
  />
  <path fill="#ffd45c" d="M6 -70 Q-24 -78 -22 -50 Q-2 -48 6 -70Z"/>
  <path fill="#fff1cf" d="M56 -88 Q82 -86 80 -68 H54Z M54 -68 H76 Q72 -54 54 -58Z"/>
  <Spots color="#f48fb6" at={[(32, -68, 9)]}/>
  <Eye x={22} y={-96} size={12}/>
  <Eye x={47} y={-99}/>
  <path
    fill="#fff"
    d="M-4 -122 L-8 -144 C-34 -152 -18 -182 2 -172 C12 -192 40 -188 42 -170 C66 -172 68 -144 44 -142 L42 -120 Q20 -128 -4 -122Z"
  />
}

// An octopus in a postmaster's cap.
pub view Otto() {
  for side in [-1, 1] {
    <g transform="scale({side} 1)">
      <Limb
        color="#ee7f45"
        width={13}
        d="M30 -62 Q76 -52 74 -88 M24 -52 Q44 -6 70 -12 Q86 -18 78 -32 M9 -50 Q8 -8 32 -8"
      />
    </g>
  }
  <path fill="#f7945a" d="M-36 -54 C-84 -164 84 -164 36 -54 Q0 -36 -36 -54Z"/>
  <path fill="#2e4f9e" d="M-34 -124 L-42 -154 Q0 -170 42 -154 L34 -124Z"/>
  <path fill="#22304a" d="M-36 -126 H36 Q56 -122 56 -114 Q10 -112 -36 -126Z"/>
  <Spots color="#ffd45c" at={[(2, -144, 7)]}/>
  <Eye x={-13} y={-90} size={13}/>
  <Eye x={21} y={-90} size={13}/>
  <path fill="none" d="M-5 -65 Q4 -58 13 -65"/>
  <path fill="#fff" transform="rotate(12 76 -102)" d="M56 -116 h42 v28 h-42Z l21 16 l21 -16"/>
}

// A moray who lives in a beer barrel.
pub view Maureen() {
  <Limb color="#a7b545" width={34} d="M0 -50 C-6 -76 -36 -88 -20 -122"/>
  <circle fill="#d9633b" cx="-22" cy="-168" r="17"/>
  <path
    fill="#b9c653"
    d="M-38 -126 C-40 -170 20 -168 58 -138 Q62 -128 52 -126 L14 -122 L46 -112 Q46 -102 30 -100 Q-34 -88 -38 -126Z"
  />
  <path fill="#fff" stroke-width="2" d="M24 -123 l5 8 l4 -9Z M39 -125 l5 8 l4 -9Z"/>
  <path fill="#d9633b" d="M-39 -128 C-46 -166 -8 -170 8 -159 Q-22 -154 -28 -128Z"/>
  <Spots color="#76862c" at={[(-24, -88, 4), (-8, -76, 5), (-10, -104, 3), (48, -136, 3)]}/>
  <Eye x={2} y={-140}/>
  <Eye x={22} y={-145} size={9}/>
  <circle fill="none" stroke="#ffd45c" stroke-width="4" cx="-32" cy="-114" r="9"/>
  <path fill="#a9713d" d="M-42 -62 Q-54 -30 -42 0 H42 Q54 -30 42 -62Z"/>
  <path fill="none" d="M-46 -48 H46 M-46 -14 H46 M-16 -48 V-14 M16 -48 V-14"/>
}

// A mantis shrimp in a painter's beret.
pub view Pablo() {
  <path fill="#3f7fe0" d="M-40 -26 L-84 -36 Q-90 -14 -78 2 L-38 -6Z"/>
  <Limb color="#ff8a4a" width={4} d="M8 -40 L22 -2 M-6 -26 L2 0 M18 -52 L40 -4"/>
  <Limb color="#35bd7c" width={36} d="M-40 -20 Q4 -22 4 -84"/>
  <path fill="none" d="M-30 -42 L-24 -3 M-20 -50 L8 -22 M-17 -64 L22 -54"/>
  <Limb color="#c98a2b" width={3} d="M54 -62 L74 -128"/>
  <path fill="#e8479b" d="M72 -124 Q66 -142 84 -152 Q88 -132 72 -124Z"/>
  <Limb color="#f0503c" width={11} d="M18 -76 L42 -60 L58 -80"/>
  <Limb color="#3f7fe0" width={5} d="M14 -118 L18 -146 M26 -114 L42 -140"/>
  <ellipse fill="#41cfd0" cx="8" cy="-104" rx="33" ry="25"/>
  <path fill="#c8362b" d="M-34 -110 C-56 -134 -8 -152 6 -128 Q-10 -114 -34 -110Z M-26 -136 l-4 -8"/>
  <Eye x={18} y={-152} size={13}/>
  <Eye x={45} y={-145} size={12}/>
  <path fill="none" d="M6 -102 Q18 -86 32 -102"/>
}

// A scallop with a conductor's baton, and a few of her two hundred eyes.
pub view Shelley() {
  <path
    fill="#f6a08c"
    d="M-30 -34 L-70 -84 Q-80 -112 -56 -118 Q-54 -146 -26 -142 Q0 -166 26 -142 Q54 -146 56 -118 Q80 -112 70 -84 L30 -34Z"
  />
  <path
    fill="none"
    stroke="#d9705f"
    d="M-54 -114 L-18 -46 M-25 -138 L-7 -50 M25 -138 L7 -50 M54 -114 L18 -46"
  />
  <Limb color="#fff" width={2} d="M62 -70 L92 -122"/>
  <Limb color="#ffe9cf" width={7} d="M30 -48 Q56 -48 63 -72"/>
  <ellipse fill="#ffe9cf" cy="-62" rx="42" ry="36"/>
  <path fill="#ee8a75" d="M-72 -36 Q0 -22 72 -36 Q62 2 0 2 Q-62 2 -72 -36Z"/>
  <Spots
    color="#2a72e0"
    at={[(-62, -98, 4), (-44, -124, 4), (-14, -138, 4), (14, -138, 4), (44, -124, 4), (62, -98, 4)]}
  />
  <Eye x={-12} y={-70} size={11}/>
  <Eye x={18} y={-70} size={11}/>
  <path fill="none" d="M-5 -50 Q3 -42 11 -50"/>
  <path fill="#22304a" d="M0 -26 l-16 -8 v16Z l16 -8 v16Z"/>
}

// A nurse shark.
pub view Finn() {
  <path
    fill="#7f97ad"
    d="M-34 -104 L-76 -98 L-38 -62Z M-10 -30 Q-40 -44 -62 -34 Q-44 -20 -54 2 Q-20 0 2 -14Z"
  />
  <path
    fill="#93abc0"
    d="M-14 -14 C-56 -70 -54 -156 8 -156 C50 -156 70 -132 64 -112 C56 -70 40 -20 -14 -14Z"
  />
  <path
    class="flat"
    fill="#eef5f8"
    d="M-6 -18 Q-20 -74 2 -106 Q34 -118 62 -112 C54 -72 38 -26 -6 -18Z"
  />
  <path fill="#7f97ad" d="M-16 -84 Q-2 -50 22 -52 Q16 -76 0 -90"/>
  <path fill="none" d="M8 -106 Q30 -90 54 -104 M-24 -116 v14 M-16 -118 v14"/>
  <path fill="#fff" stroke-width="2" d="M20 -100 l4 9 l5 -7Z M35 -98 l5 8 l4 -10Z"/>
  <Eye x={12} y={-128}/>
  <Eye x={40} y={-130} size={9}/>
  <path fill="#fff" d="M-18 -148 L-24 -176 Q6 -190 38 -178 L32 -150 Q6 -158 -18 -148Z"/>
  <path fill="none" stroke="#2c9c82" stroke-width="5" d="M7 -176 v14 M0 -169 h14"/>
}
