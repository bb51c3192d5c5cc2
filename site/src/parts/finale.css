.finale {
  display: grid;
  grid-template-columns: repeat(auto-fit, minmax(min(22rem, 100%), 1fr));
  align-items: center;
  gap: 0.75rem 1.2rem;
  background: var(--noteworthy);
  box-shadow: inset 0 0 0 4px var(--gold);
}

h3 { margin: 0 0 0.3rem; font-size: 1.8rem; font-style: italic; line-height: 1.15; }
p { margin: 0; }
