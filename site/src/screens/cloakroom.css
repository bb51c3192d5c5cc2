.voters { display: grid; grid-template-columns: repeat(3, 1fr); gap: 0.6rem; }
.voter { padding: 0.55rem 0.6rem; }
.won { box-shadow: inset 0 0 0 4px var(--gold); }

h3 {
  --portrait: 2rem;
  display: flex;
  align-items: center;
  gap: 0.5rem;
  margin: 0;
  font-size: 1.1rem;
}

.ballot {
  display: flex;
  align-items: center;
  gap: 0.15rem;
  margin-inline-start: auto;
  padding: 0.15rem 0.5rem;
  border-radius: 1rem;
  background: var(--achieved);
  color: #fff;
  font: 700 0.75rem var(--font-sans);
}

.by-sense { padding: 0.2rem 0 0.4rem; }
.by-sense :global([role=tablist]) { justify-content: center; margin: 0 0 0.4rem; }
.by-sense :global([role=tabpanel]) { margin: 0; padding-block: 0; }
.entrance { display: flex; align-items: center; justify-content: space-between; gap: 0.5rem; }
.entrance p { margin: 0; font-size: 0.88rem; }
.entrance b { display: block; }
.entrance button { flex: none; }

@media (max-width: 60rem) {
  .entrance { border-radius: 0; }
}

@media (max-width: 40rem) {
  .voters { grid-template-columns: repeat(2, 1fr); }
  h3 { gap: 0.3rem; font-size: 0.95rem; }
  h3 :global(.portrait) { display: none; }
}

@media (width < 20rem) {
  .voters { grid-template-columns: 1fr; }
  .entrance { flex-direction: column; align-items: stretch; gap: 0.4rem; }
  .entrance p { line-height: 1.3; }
  .entrance b { display: inline; }
}
