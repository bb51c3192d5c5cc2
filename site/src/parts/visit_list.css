h3 { margin: 0 0 0.4rem; font-size: 1.1rem; }
.visits { display: grid; gap: 0.35rem; margin: 0 0 1rem; padding: 0; list-style: none; }

li {
  display: flex;
  align-items: center;
  justify-content: space-between;
  gap: 0.5rem;
  margin: 0;
  padding: 0.4rem 0.6rem;
  border-radius: 0.7rem;
  background: var(--panel);
}

p { margin: 0; font-size: 0.82rem; line-height: 1.3; }
.paid { font-size: 0.95rem; color: var(--ink); }
.outfit { color: var(--faded); }
.needed { font-weight: 700; color: var(--trouble); }

button {
  flex: none;
  padding-inline: 0.6rem;
  background: var(--paper);
  box-shadow: inset 0 0 0 2px var(--ink);
  font-weight: 700;
}

@media (width < 20rem) {
  li { flex-direction: column; align-items: stretch; }
}
