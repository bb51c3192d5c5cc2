.notes {
  --background: var(--paper);
  --row-background: var(--paper);
  width: 60rem;
  max-width: calc(100vw - 1.5rem);
  background: var(--paper);
  color: var(--ink);
}

h2 { font-size: 1.6rem; }
.notes :global(select) { white-space: normal; line-height: 1.2; }
.buttons { margin-top: 1rem; }

@media (width < 20rem) {
  .notes { padding: 0.9rem; }
}
