.cards {
  display: grid;
  grid-template-columns: repeat(auto-fit, minmax(min(9.5rem, 100%), 1fr));
  gap: 0.5rem;
}

.deed {
  display: flex;
  flex-direction: column;
  align-items: stretch;
  justify-content: start;
  gap: 0;
  padding: 0;
  overflow: hidden;
  border-radius: 0.9rem;
  background: var(--paper);
  color: var(--ink);
  text-align: start;
  white-space: normal;
  box-shadow: 0 4px 0 var(--abyss);
  transition: transform 0.12s, box-shadow 0.12s;
}

.deed:enabled:hover {
  transform: translateY(-3px);
  box-shadow: 0 0 0 3px var(--gold), 0 8px 0 var(--abyss);
}

.deed:focus-visible { outline: 3px solid var(--gold); outline-offset: 2px; }

.deed:disabled {
  opacity: 1;
  background: #ffffff14;
  color: var(--foam);
  box-shadow: none;
}

.for {
  --portrait: 1.6rem;
  display: flex;
  align-items: center;
  gap: 0.35rem;
  min-height: 2.1rem;
  padding: 0 0.55rem;
  background: var(--tint);
  font-size: 0.76rem;
  font-weight: 700;
}

.deed:disabled .for { background: #00000026; }

.offer {
  min-height: 3rem;
  padding: 0.45rem 0.55rem 0.2rem;
  font: 700 1rem/1.15 var(--font-heading);
}

.terms {
  display: grid;
  gap: 0.15rem;
  padding: 0 0.55rem 0.6rem;
  font-size: 0.78rem;
  line-height: 1.3;
}

.payee { color: var(--faded); }
.yours { font-weight: 700; color: var(--ink); }
.ends-at { font-weight: 700; }
.small-print { margin-top: 0.2rem; font-style: italic; color: var(--faded); }
.warning { font-weight: 700; color: var(--trouble); }

mark {
  display: table;
  padding: 0 0.3rem;
  border-radius: 0.3rem;
  background: var(--gold);
  color: var(--ink);
  font-size: 0.7rem;
}
