.opinions {
  --portrait: 1.9rem;
  display: grid;
  grid-template-columns: repeat(4, 1fr);
  margin-top: 0.3rem;
  padding-inline: 0.2rem;
}

li {
  display: grid;
  justify-items: center;
  gap: 0.1rem;
  margin: 0;
  padding: 0.2rem 0 0.1rem;
  border-radius: 0.6rem;
  font-size: 0.78rem;
}

.current { background: #fff0bd; box-shadow: inset 0 0 0 2px var(--ink); }
