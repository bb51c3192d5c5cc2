.places {
  display: grid;
  grid-template-columns: repeat(6, 1fr);
  gap: 0.5rem;
  margin: 0 0 0.75rem;
  padding: 0;
  border: 0;
  box-shadow: none;
  overflow: visible;
}

.places :global([role=tab]) {
  position: relative;
  display: flex;
  align-items: center;
  justify-content: start;
  gap: 0.55rem;
  height: auto;
  min-width: 0;
  margin: 0;
  padding: 0.4rem 0.5rem;
  border: 0;
  border-radius: 1rem;
  box-shadow: none;
  background: #ffffff1a;
  color: #fff;
  text-align: start;
}

.places :global([role=tab]:hover) { background: #ffffff33; }
.places :global([role=tab][aria-selected=true]) { background: var(--paper); color: var(--ink); }

.place-name { display: block; font: 700 1rem/1.2 var(--font-heading); }
.standing { display: block; font-size: 0.8rem; line-height: 1.2; }

.vote {
  position: absolute;
  bottom: 0.2rem;
  left: 2.1rem;
  width: 1.15rem;
  height: 1.15rem;
  padding: 0.15rem;
  border-radius: 50%;
  background: var(--achieved);
  color: #fff;
  stroke-width: 4;
}

/* The badge is on the host's side of the tab, since a name can reach to the other end. */
.expected {
  --portrait: 1.75rem;
  position: absolute;
  top: -0.45rem;
  left: -0.25rem;
  display: grid;
  border-radius: 50%;
  box-shadow: 0 0 0 2px var(--gold);
}

@media (max-width: 60rem) {
  .places { --portrait: 2rem; grid-template-columns: repeat(3, 1fr); gap: 0.4rem; }
  .places :global([role=tab]) { gap: 0.3rem; padding: 0.35rem 0.3rem; }
  .place-name { font-size: 0.88rem; }
  .standing { font-size: 0.72rem; }
  .vote { bottom: 0.1rem; left: 1.3rem; }
  .expected { --portrait: 1.4rem; }
}

@media (max-width: 24rem) {
  .places { grid-template-columns: repeat(2, 1fr); }
}
