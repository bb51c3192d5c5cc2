.title {
  display: grid;
  justify-items: center;
  gap: 0.9rem;
  max-width: 56rem;
  margin: 0 auto;
  padding-top: 1.5rem;
}

h1 {
  margin: 0;
  font-size: clamp(2.2rem, 6vw, 3.6rem);
  font-style: italic;
  line-height: 1;
  text-align: center;
  color: #fff;
}

.tagline {
  margin: 0;
  font: 1.2rem/1.3 var(--font-heading);
  text-align: center;
  color: var(--gold);
}

.lost-save { margin: 0; font-weight: 700; text-align: center; }
.poster { width: 100%; }

button {
  height: auto;
  padding: 0.75rem 1.8rem;
  border-radius: 2rem;
  font: 700 1.3rem var(--font-heading);
}
