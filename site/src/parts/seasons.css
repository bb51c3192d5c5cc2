.pearl-total { margin: -0.75rem 0 0.75rem; font-weight: 700; color: var(--ink); }
:global(.finale) + .seasons { margin-top: 0.75rem; }

.seasons {
  display: grid;
  grid-template-columns: repeat(auto-fill, minmax(min(16rem, 100%), 1fr));
  gap: 0.75rem;
}

.season {
  display: grid;
  grid-template-rows: auto 1fr;
  gap: 0.5rem;
  padding: 0.8rem;
  border-radius: 1rem;
  background: var(--panel);
}

.season:has(.shut) { background: var(--shaded); }
.playing { box-shadow: inset 0 0 0 4px var(--gold); }
h3 { margin: 0; font-size: 1.25rem; }
h3 small { font: var(--eyebrow); text-transform: uppercase; color: var(--faded); }
.season p { margin: 0; font-size: 0.88rem; }
.won { font-weight: 700; }
.shut { display: flex; align-items: center; gap: 0.4rem; min-height: 2.25rem; font-weight: 700; }

.callers {
  --portrait: 1.5rem;
  display: grid;
  gap: 0.15rem;
  counter-reset: tide;
}

.callers li { display: flex; align-items: center; gap: 0.4rem; margin: 0; font-size: 0.85rem; }
.callers li::before { width: 1ch; counter-increment: tide; content: counter(tide); font-weight: 700; }
