.wardrobe { display: grid; gap: 0.35rem; }
fieldset { display: block; min-width: 0; margin: 0; padding: 0; border: 0; }

legend {
  margin: 0 0 0.2rem;
  padding: 0;
  font: var(--eyebrow);
  letter-spacing: 0.08em;
  text-transform: uppercase;
  color: var(--faded);
}

.rack { display: grid; grid-template-columns: repeat(6, 1fr); gap: 0.3rem; }

.tile {
  position: relative;
  display: grid;
  place-items: center;
  align-content: center;
  aspect-ratio: 1;
  padding: 0.2rem;
  border: 2px solid transparent;
  border-radius: 0.7rem;
  background: var(--panel);
  color: var(--faded);
  transition: transform 0.12s, background 0.12s;
}

.tile:hover:not(.locked) { transform: translateY(-2px); }
.tile:has(:checked) { border-color: var(--ink); background: var(--gold); color: var(--ink); }
.tile:has(:focus-visible) { outline: 3px solid var(--primary); outline-offset: 1px; }

/* The radio button covers its tile, unseen, so that it takes the clicks and the keys. */
input {
  position: absolute;
  inset: 0;
  z-index: 1;
  width: 100%;
  height: 100%;
  margin: 0;
  opacity: 0;
  cursor: pointer;
}

input:disabled { cursor: help; }

.locked { background: var(--shaded); }
.locked :global(.swatch) { filter: grayscale(1); opacity: 0.3; }
.padlock { position: absolute; right: 0.2rem; bottom: 0.2rem; width: 0.85rem; height: 0.85rem; }
.wearing { margin: 0.2rem 0 0; font-size: 0.78rem; color: var(--faded); }
.wearing b { color: var(--ink); }
