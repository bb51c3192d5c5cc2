.impressions {
  display: grid;
  grid-template-columns: repeat(auto-fit, minmax(min(16rem, 100%), 1fr));
  gap: 0.75rem;
}

.impression { --portrait: 3.25rem; display: flex; gap: 0.75rem; }
.undeceived { box-shadow: inset 0 0 0 4px var(--gold); }
h3 { margin: 0 0 0.3rem; font-size: 1.1rem; line-height: 1.25; }

blockquote {
  margin: 0;
  padding: 0 0 0 0.8rem;
  border-inline-start: 3px solid var(--gold);
  font: italic 1.1rem/1.35 var(--font-heading);
  color: var(--ink);
}

cite {
  display: block;
  margin-top: 0.2rem;
  font: normal 0.8rem var(--font-sans);
  color: var(--faded);
}

.twist { font-weight: 700; }

.keepsake {
  display: grid;
  grid-template-columns: 3.5rem 1fr;
  align-items: center;
  gap: 0.6rem;
  padding: 0.4rem 0.6rem;
  border-radius: 0.7rem;
  background: var(--panel);
  font-size: 0.9rem;
}
