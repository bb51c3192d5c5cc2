h3 { margin: 0 0 0.4rem; font-size: 1.1rem; }
.visits { display: grid; gap: 0.35rem; margin-bottom: 1rem; }

li {
  display: flex;
  align-items: center;
  justify-content: space-between;
  gap: 0.5rem;
  margin: 0;
  padding: 0.4rem 0.6rem;
  border-radius: 0.7rem;
  background: var(--panel);
}

p { margin: 0; font-size: 0.82rem; line-height: 1.3; }
.paid { font-size: 0.95rem; color: var(--ink); }
.outfit { color: var(--faded); }
.needed { font-weight: 700; color: var(--trouble); }
button { flex: none; padding-inline: 0.6rem; }

@media (width < 20rem) {
  li { flex-direction: column; align-items: stretch; }
}
