// The crab. Like every figure, it's drawn standing on the origin, and gets its outlines from the
// class `inked`.
import ../rules/wardrobe { Outfit, Slot }
import ./pieces { Drawing }
import ./shapes { Eye, Limb }

pub view Crab(outfit: Outfit, loose: Slot? = none, is_dismayed: Bool = false) {
  <g class="inked crab">
    <Worn outfit={outfit} slot={:back} loose={loose}/>
    for side in [-1, 1] {
      <g transform="scale({side} 1)">
        <Limb d="M50 -40 Q84 -44 92 -2 M44 -30 Q68 -28 72 0 M30 -24 Q48 -18 50 0" color="#dcb999"/>
        <g class="arm">
          <Limb d="M54 -56 Q84 -58 92 -84" color="#dcb999"/>
          <path
            fill="#ecd2b8"
            d="M92 -76 C68 -82 70 -114 86 -122 L93 -100 L104 -120 C118 -108 116 -80 92 -76Z"
          />
          <g transform="translate(94 -116)"><Worn outfit={outfit} slot={:claws} loose={loose}/></g>
        </g>
      </g>
    }
    <path fill="#ecd2b8" d="M-64 -48 C-64 -104 64 -104 64 -48 C64 -6 -64 -6 -64 -48Z"/>
    <Worn outfit={outfit} slot={:head} loose={loose}/>
    <Eye x={-19} y={-62} size={13}/>
    <Eye x={19} y={-62} size={13}/>
    <path
      class="flat"
      fill="#f0a595"
      d="M-50 -42 a9 6 0 1 0 .1 0Z M50 -42 a9 6 0 1 0 .1 0Z"
      transform="translate(0 -6)"
    />
    if is_dismayed {
      <path class="frown" fill="none" d="M-11 -33 Q0 -43 11 -33"/>
    } else if loose is none {
      <path class="smile" fill="none" d="M-11 -40 Q0 -30 11 -40"/>
    } else {
      <ellipse fill="#7a3b45" cy="-35" rx="7" ry="8"/>
    }
  </g>
}

view Worn(outfit: Outfit, slot: Slot, loose: Slot?) {
  if outfit.at(slot) is some(piece) {
    <g key={piece.name} class="worn" class.loose={loose == slot}>
      <Drawing piece={piece}/>
    </g>
  }
}
