.chart { margin: 0; }
figcaption { margin: 0; font-size: 0.82rem; text-align: center; color: var(--ink); }
svg { display: block; width: 100%; }
text { font: 600 15px var(--font-sans); fill: var(--faded); text-anchor: middle; }
.tile { fill: var(--tint); stroke: var(--paper); stroke-width: 1.5; }

.trail {
  fill: none;
  stroke: var(--ink);
  stroke-width: 3;
  stroke-dasharray: 1 6;
  stroke-linecap: round;
}

.marker { fill: var(--ink); stroke: #fff; stroke-width: 3; }

@media (prefers-reduced-motion: no-preference) {
  .marker { transition: cx 0.3s, cy 0.3s; }
}
