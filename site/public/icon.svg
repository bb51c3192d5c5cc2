<svg xmlns="http://www.w3.org/2000/svg" viewBox="-90 -188 180 180" stroke="#22304a" stroke-width="6" stroke-linejoin="round">
  <path fill="#ecd2b8" d="M-64 -48 C-64 -104 64 -104 64 -48 C64 -6 -64 -6 -64 -48Z"/>
  <path fill="#e5402f" d="M-74 -80 Q-52 -98 -48 -128 L-34 -126 L-30 -156 L-14 -150 L0 -182 L14 -150 L30 -156 L34 -126 L48 -128 Q52 -98 74 -80 Q0 -98 -74 -80Z"/>
  <circle fill="#22304a" cx="-20" cy="-58" r="7"/>
  <circle fill="#22304a" cx="20" cy="-58" r="7"/>
</svg>
