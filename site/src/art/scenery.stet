// What's behind the figures. A stage is 900 wide and 400 high.
import ../rules/deeds { Place }
import ./shapes { Limb, Spots, star }

view Seabed(water: Literal, far: Literal, sand: Literal = "#f6e3b4") {
  <rect fill={water} width="900" height="400"/>
  <path
    class="sunbeams"
    d="M150 0 h70 L120 400 H-40Z M400 0 h110 L520 400 H300Z M690 0 h60 L900 400 H760Z"
  />
  <path
    fill={far}
    d="M0 210 Q40 150 90 205 Q130 170 170 232 Q240 190 300 250 Q380 215 450 246 Q540 205 610 250 Q680 180 740 222 Q790 140 840 196 Q870 170 900 190 V400 H0Z"
  />
  for x in [22, 52, 850, 880] {
    <g transform="translate({x} 330)">
      <path class="weed" stroke={far} d="M0 0 q-20 -40 0 -75 t0 -75 t0 -{40 + x % 50}"/>
    </g>
  }
  <path fill={sand} d="M0 318 Q220 292 450 310 T900 306 V400 H0Z"/>
  <Spots
    color="#00000014"
    at={[(250, 376, 5), (268, 386, 3), (626, 382, 4), (646, 372, 6), (30, 352, 4), (874, 346, 5)]}
  />
  for i, x in [70, 330, 372, 560, 830] key i {
    <circle class="fizz" style.animation-delay="{-1900 * i}ms" cx={x} cy="410" r={4 + i % 3 * 2}/>
  }
}

pub view Scenery(place: Place) {
  match place {
    :bakery => {
      <Seabed water="#8fd8d6" far="#69bfc4"/>
      <g class="inked props"><Bakery/></g>
    }
    :post_office => {
      <Seabed water="#93c9ee" far="#6fabdc"/>
      <g class="inked props"><PostOffice/></g>
    }
    :tavern => {
      <Seabed water="#5fa8a6" far="#468c90" sand="#e8cf9c"/>
      <g class="inked props"><Tavern/></g>
    }
    :studio => {
      <Seabed water="#b9c6f2" far="#9aa8e2"/>
      <g class="inked props"><Studio/></g>
    }
    :bandstand => {
      <Seabed water="#7fd0e6" far="#5cb4d2"/>
      <g class="inked props"><Bandstand/></g>
    }
    :clinic => {
      <Seabed water="#abe3cf" far="#84cab6"/>
      <g class="inked props"><Clinic/></g>
    }
  }
}

view Bakery() {
  <path fill="#c99a66" d="M212 286 H332 V296 H320 V326 H310 V296 H234 V326 H224 V296 H212Z"/>
  <path
    fill="#fff4f8"
    d="M226 286 V256 H318 V286Z M240 256 V228 H304 V256Z M254 228 V204 H290 V228Z"
  />
  <path
    fill="none"
    stroke="#f48fc0"
    stroke-width="5"
    d="M230 264 q10 12 21 0 q10 12 21 0 q10 12 21 0 q10 12 21 0 M244 235 q9 11 19 0 q9 11 18 0 q9 11 19 0"
  />
  <path fill="#ff9a56" transform="translate(272 191)" d={star(5, 6.0, 14.0)}/>
  <path fill="#d98c6a" d="M572 322 C566 204 690 204 684 322Z"/>
  <path fill="#5d3a3a" d="M596 308 C594 250 662 250 660 308Z"/>
  <path fill="#f5bd6a" d="M606 308 C606 280 650 280 650 308Z"/>
}

view PostOffice() {
  <path fill="#e0645a" d="M244 324 V222 C244 184 304 184 304 222 V324Z M238 222 H310 V232 H238Z"/>
  <path fill="#fff" d="M258 268 H290 V294 H258Z"/>
  <path fill="none" stroke-width="6" d="M260 248 H288"/>
  <path
    fill="#dcb27c"
    d="M572 322 V270 H640 V322Z M640 322 V286 H688 V322Z M590 270 V228 H644 V270Z"
  />
  <path
    fill="none"
    stroke="#b5483f"
    d="M606 272 V320 M574 296 H638 M664 288 V320 M617 230 V268 M592 249 H642"
  />
}

view Tavern() {
  <path
    fill="#86603f"
    d="M210 318 Q188 240 196 196 L330 216 L352 190 L392 226 L690 250 Q688 290 668 318Z"
  />
  <path fill="none" stroke="#6b4a30" d="M198 232 L686 276 M204 272 L676 300"/>
  <Limb color="#86603f" d="M440 236 L462 24"/>
  <path
    fill="#e9e2cc"
    d="M404 42 L520 56 Q534 100 516 142 L492 122 L474 140 L446 112 L422 130 L400 112 Q414 80 404 42Z"
  />
  for x in [250, 306, 626] { <circle fill="#ffd45c" cx={x} cy={228 + x / 13} r="13"/> }
}

view Studio() {
  <Limb color="#c99a66" width={5} d="M232 326 L270 176 L308 326"/>
  <path fill="#fffaf0" d="M220 198 H322 V282 H220Z"/>
  <Spots color="#ff9a56" at={[(250, 228, 17)]}/>
  <Spots color="#41cfd0" at={[(288, 252, 21), (238, 264, 7)]}/>
  <Spots color="#e8479b" at={[(300, 216, 9), (266, 250, 10)]}/>
  <path fill="#ece6f7" d="M598 322 V262 H652 V322Z M590 262 V252 H660 V262Z"/>
  <path fill="#ece6f7" transform="translate(625 224)" d={star(5, 15.0, 36.0)}/>
}

view Bandstand() {
  <path
    fill="#fff4ea"
    d="M330 300 C170 230 290 150 330 168 C320 70 420 70 450 104 C480 70 580 70 570 168 C610 150 730 230 570 300Z"
  />
  <path fill="none" stroke="#f0c9b4" d="M332 172 L410 296 M450 108 V296 M568 172 L490 296"/>
  <path fill="#e9a58c" d="M290 322 V298 H610 V322Z"/>
  <Limb
    color="#f5c64a"
    width={12}
    d="M650 246 V300 Q650 318 668 316 Q686 312 684 290 Q680 274 664 280"
  />
  <path fill="#f5c64a" d="M642 258 Q640 230 620 214 H680 Q660 230 658 258Z"/>
  <path fill="#e0645a" d="M214 322 V282 H274 V322Z"/>
  <path fill="none" stroke="#fff" d="M218 286 l13 32 l13 -32 l13 32 l13 -32"/>
}

view Clinic() {
  <Limb color="#c5d0d8" width={4} d="M272 322 V270"/>
  <path fill="#fff" d="M238 180 H306 V274 H238Z"/>
  <text class="flat" x="272" y="216" font-size="32" font-weight="700" fill="#22304a">"C"</text>
  <text class="flat" x="272" y="242" font-size="20" font-weight="700" fill="#22304a">"R A"</text>
  <text class="flat" x="272" y="262" font-size="12" font-weight="700" fill="#22304a">"B B Y"</text>
  <Limb color="#c5d0d8" width={4} d="M568 324 V268 M688 324 V244"/>
  <path fill="#6a63dc" transform="translate(660 266)" d={star(11, 14.0, 27.0)}/>
  <path fill="#fff" d="M570 306 V282 Q600 262 642 276 L686 284 V306Z"/>
}

pub view BallroomScenery() {
  <Seabed water="#2b3577" far="#3d4794" sand="#e9d3e6"/>
  <path class="spotlight" d="M420 0 H480 L590 384 Q450 410 310 384Z"/>
  <path fill="none" stroke="#8d96dc" stroke-width="2" d="M0 8 Q225 70 450 8 Q675 70 900 8"/>
  for i, x in [60, 170, 280, 380, 520, 620, 730, 840] key i {
    <g transform="translate({x} {if i % 4 is 1 | 2 { 58 } else { 44 }})">
      <Lantern color={if i % 2 == 0 { "#ffd45c" } else { "#ffa6d2" }}/>
    </g>
  }
}

// A jellyfish, hung up for its light.
view Lantern(color: Literal) {
  <circle fill={color} opacity="0.16" r="32"/>
  <path fill={color} d="M-17 2 C-17 -24 17 -24 17 2Z"/>
  <path
    fill="none"
    stroke={color}
    stroke-width="2.5"
    stroke-linecap="round"
    d="M-10 4 q-4 8 0 16 M0 4 q4 10 0 22 M10 4 q-4 8 0 16"
  />
}
