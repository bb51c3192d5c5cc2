.basics {
  display: grid;
  grid-template-columns: repeat(auto-fit, minmax(min(12rem, 100%), 1fr));
  gap: 0.75rem 1.75rem;
  width: 100%;
  margin-top: 0.3rem;
  counter-reset: step;
}

.basics li { margin: 0; font-size: 0.95rem; line-height: 1.4; counter-increment: step; }
.basics b { display: block; margin-bottom: 0.15rem; font: 700 1.2rem var(--font-heading); }
.basics b::before { content: counter(step) ". "; }
h3 { margin: 1rem 0 0.2rem; font-size: 1.1rem; }
p, ul { margin: 0; }
