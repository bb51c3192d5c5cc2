@import "stet/look";

@palette { color: #c8362b; gray: warm }

:root {
  --ink: #22304a;
  --faded: #5c6577;
  --paper: #fffaf0;
  --shaded: #efe8d8;
  --gold: #ffd45c;
  --deep: #0b3042;
  --abyss: #06202d;
  --foam: #cfe9ea;
  --panel: #dcefec;       /* A box that's set into the paper */
  --noteworthy: #fff4d0;  /* Paper that the player shouldn't miss */
  --trouble: #b3261e;     /* The words of a warning or a broken promise */
  --achieved: #1d7a4c;    /* A vote that's won, or an errand that's done */
  --unfavorable: #c9cde8; /* A nay, a grudge, or an errand that isn't done */
  --radius: 0.7rem;
  --font-heading: "Iowan Old Style", "Palatino Linotype", Palatino, Georgia, serif;
  --eyebrow: 700 0.7rem/1.3 var(--font-sans);
}

html { background: var(--deep); }

body {
  min-height: 100dvh;
  background: radial-gradient(90rem 40rem at 50% -10rem, #17667a, transparent);
}

h1, h2, h3 { font-family: var(--font-heading); font-weight: 700; letter-spacing: 0; }

/* Layout */

.reef {
  max-width: 80rem;
  margin: 0 auto;
  padding: 0 1rem 1.5rem;
  background: none;
  color: var(--foam);
}

.paper { padding: 0.8rem 0.9rem; border-radius: 1rem; background: var(--paper); color: var(--ink); }
.bare-list { margin: 0; padding: 0; list-style: none; }
.outlined { background: var(--paper); box-shadow: inset 0 0 0 2px var(--ink); font-weight: 700; }

/* Hearts and small print are paler where there's no paper behind them. */
.on-dark { --faded: #c3dadd; --liked: #ffa8c5; --disliked: #b9c6f2; }

.workbench {
  display: grid;
  grid-template-columns: minmax(0, 1fr) 23.5rem;
  grid-template-areas: "scene sidebar" "below sidebar";
  grid-template-rows: auto 1fr;
  gap: 0.75rem;
  align-items: start;
  margin: 0;
  padding: 0;
}

.scene { grid-area: scene; }
.below { grid-area: below; }
.sidebar { grid-area: sidebar; display: grid; gap: 0.75rem; }
.charts { display: grid; grid-template-columns: 1fr 1fr; gap: 0.25rem; padding-inline: 0.4rem; }
.outlook { margin: 0 0 0.6rem; font-size: 0.92rem; }
.outlook strong { color: var(--gold); }
.goal { margin: 0.8rem 0 0; font-size: 0.85rem; }
.subhead { margin: 0.2rem 0 0.6rem; font-size: 1.15rem; color: #fff; }

.remarks {
  display: grid;
  grid-template-columns: repeat(auto-fill, minmax(min(18rem, 100%), 1fr));
  gap: 0.6rem;
}

.remark { --portrait: 2.75rem; display: flex; gap: 0.7rem; margin: 0; }
.said { margin: 0; font: italic 1.05rem/1.3 var(--font-heading); }
.about { margin: 0.25rem 0 0; font-size: 0.8rem; color: var(--faded); }
.broken { margin: 0.3rem 0 0; font-size: 0.8rem; font-weight: 700; color: var(--trouble); }
.story { padding: 1.2rem; font-size: 1rem; }
.story h2 { margin: -0.5rem 0 0; font-size: 1.6rem; line-height: 1.15; }
.story p { margin: 0; }

.pearls { display: flex; flex-wrap: wrap; gap: 0.3rem 0.7rem; }
.pearls li { display: flex; align-items: center; gap: 0.25rem; margin: 0; font-size: 0.88rem; }

.eyebrow {
  margin: 0;
  font: var(--eyebrow);
  letter-spacing: 0.08em;
  text-transform: uppercase;
  color: var(--faded);
}

.buttons { display: flex; flex-wrap: wrap; justify-content: end; gap: 0.5rem; }
[tabindex="-1"]:focus { outline: none; }

/* On a narrow screen, the stage stays in view while the crab is dressed, and so does the way on.
   The scroll padding keeps the control that has the focus out from under them. */
@media (max-width: 60rem) {
  :root { --room-for-bar: 5.5rem; }
  html:has(.onward) { scroll-padding-bottom: var(--room-for-bar); }
  .reef { max-width: 44rem; padding: 0 0.6rem var(--room-for-bar); }
  .workbench { display: flex; flex-direction: column; align-items: stretch; }

  .onward {
    position: fixed;
    inset: auto 0 0;
    z-index: 3;
    padding: 0.6rem 0.8rem;
    background: var(--paper);
    box-shadow: 0 -4px 16px #06202d66;
  }

  .onward > :only-child { flex: 1; }
}

@media (max-width: 40rem) and (min-height: 36rem) {
  /* The stage is 900 by 400. */
  html:has(.mirror) { scroll-padding-top: calc(100vw * 400 / 900 + 0.6rem); }

  .scene.mirror {
    position: sticky;
    top: 0;
    z-index: 2;
    margin: -0.3rem -0.6rem;
    padding: 0.3rem 0.6rem;
    background: var(--deep);
  }
}

/* A rem grows with the browser's text, so with large text a phone is narrower than this. */
@media (width < 20rem) {
  :root:has(.entrance) { --room-for-bar: 7.5rem; }
  .charts { grid-template-columns: 1fr; gap: 0.75rem; }
}

/* Drawings */

.inked { stroke: var(--ink); stroke-width: 3; stroke-linecap: round; stroke-linejoin: round; }
.inked .flat { stroke: none; }
.inked .smoke { fill: none; stroke: #aab4c2; stroke-width: 5; opacity: 0.85; }
.swatch { display: block; width: 100%; height: auto; aspect-ratio: 1; }

.stage { display: block; width: 100%; border-radius: 1rem; }
.stage text { text-anchor: middle; }
.props { stroke: #4b6478; stroke-width: 2.5; }
.sunbeams { fill: #fff; opacity: 0.13; }
.spotlight { fill: #fff3b8; opacity: 0.2; }
.weed { fill: none; stroke-width: 14; stroke-linecap: round; }
.fizz { fill: #ffffff33; stroke: #ffffffaa; stroke-width: 1.5; opacity: 0; }
.shadow { fill: var(--ink); opacity: 0.16; }
.name-tag { font: 700 17px var(--font-sans); fill: var(--ink); }
.bubble { fill: var(--tint, #fff); stroke: var(--ink); stroke-width: 3; }
.stamp { rotate: -12deg; }
.stamp rect { fill: #c8362b; stroke: #fff; stroke-width: 3; }
.stamp text { font: 800 21px var(--font-sans); fill: #fff; }
.ribbon { fill: var(--ink); }
.ribbon-text { font: 700 18px var(--font-heading); fill: #fff; }

.portrait {
  flex: none;
  width: var(--portrait, 2.5rem);
  height: var(--portrait, 2.5rem);
  border-radius: 50%;
  background: var(--tint, #c6e6e6);
  overflow: hidden;
}

.pearl-icon { flex: none; width: 1.5rem; height: 1.5rem; }

.tint-admiral { --tint: #ffcfc4; }
.tint-duchess { --tint: #e2d2fb; }
.tint-bishop { --tint: #ffeaa6; }
.tint-diva { --tint: #bdeef5; }
.tint-taxman { --tint: #d3ecb6; }
.tint-you { --tint: #f6f1e7; }

.worn { transform-box: fill-box; transform-origin: 50% 100%; }
.worn.loose { transform: translate(34px, -58px) rotate(32deg); }

@media (prefers-reduced-motion: no-preference) {
  .worn { animation: plop 0.35s ease-out; }
  .worn.loose { animation: come-loose 0.9s 0.2s ease-out backwards; }
  .arm { transform-origin: 54px -56px; animation: wave 2.6s ease-in-out infinite alternate; }
  .bobbing { animation: bob 2.2s ease-in-out infinite alternate; }
  .popping { animation: pop 0.35s ease-out; }
  .weed { animation: wave 4s ease-in-out infinite alternate; }
  .fizz { animation: rise 9s linear infinite; }
  .entering { animation: enter 0.8s 0.2s ease-out backwards; }
  .stamp { animation: stamp 0.25s 1s ease-in backwards; }
  .eye { animation: blink 5s infinite; }
}

@keyframes plop {
  from { transform: translateY(-26px) scale(0.7); opacity: 0; }
  70% { transform: scale(1.08, 0.94); }
}

@keyframes come-loose { from { transform: none; } }
@keyframes wave { from { rotate: -3deg; } to { rotate: 6deg; } }
@keyframes blink { 0%, 95%, 100% { scale: 1; } 97.5% { scale: 1 0.1; } }
@keyframes bob { to { translate: 0 -6px; } }
@keyframes pop { from { scale: 0.5; } 70% { scale: 1.1; } }
@keyframes rise { from, to { opacity: 1; } to { translate: 18px -520px; } }
@keyframes enter { from { translate: 60px -420px; } }
@keyframes stamp { from { scale: 3; opacity: 0; } }
