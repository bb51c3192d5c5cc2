.ballot path { stroke: #c99a66; stroke-width: 8; stroke-linecap: round; }
.ballot rect { fill: var(--unfavorable); stroke: var(--ink); stroke-width: 4; }
.aye rect { fill: var(--gold); }
.ballot text { fill: var(--ink); }
.word { font: 700 40px var(--font-heading); }
.score { font: 700 22px var(--font-sans); }

.invitation {
  display: grid;
  gap: 0.75rem;
  padding: 1.6rem 1.4rem;
  outline: 3px double #b9b3a4;
  outline-offset: -0.6rem;
  text-align: center;
}

.granted { outline-color: #c9921a; background: var(--noteworthy); }
.invitation h2 { font-size: 2.1rem; font-style: italic; }
.buttons > * { flex: 1; }
.buttons > :not(.primary) { background: var(--paper); }
.count { font-size: 0.9rem; font-weight: 700; }

.winnings { display: grid; gap: 0.3rem; }
.winnings h3 { margin: 0; font-size: 1.1rem; }
.winnings p { margin: 0; font-size: 0.85rem; }
.task, .total { color: var(--faded); }
.winnings .upshot { margin-bottom: 0.4rem; font: italic 1rem/1.3 var(--font-heading); }

.epilogue p {
  display: grid;
  grid-template-columns: auto 1fr auto;
  align-items: center;
  gap: 0.6rem;
  margin: 0.55rem 0 0;
  font-size: 0.85rem;
  line-height: 1.3;
}

@media (prefers-reduced-motion: no-preference) {
  .ballot { animation: raise 0.4s ease-out backwards; }
  .dancing { animation: dance 0.9s ease-in-out infinite alternate; }
  .confetti { animation: flutter 4s linear infinite; }
}

@keyframes raise { from { translate: 0 70px; opacity: 0; } }

@keyframes dance {
  from { translate: -16px 0; rotate: -5deg; }
  50% { translate: 0 -14px; }
  to { translate: 16px 0; rotate: 5deg; }
}

@keyframes flutter {
  from { translate: 0 -60px; opacity: 0; }
  20%, 70% { opacity: 1; }
  to { translate: 20px 120px; rotate: 300deg; opacity: 0; }
}
