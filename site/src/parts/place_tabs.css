.places { display: grid; grid-template-columns: repeat(6, 1fr); gap: 0.5rem; margin: 0 0 0.75rem; padding: 0; border: 0; box-shadow: none; overflow: visible; }

.places :global([role=tab]) {
  display: flex;
  align-items: center;
  justify-content: start;
  gap: 0.55rem;
  height: auto;
  min-width: 0;
  margin: 0;
  padding: 0.4rem 0.5rem;
  border: 0;
  border-radius: 1rem;
  box-shadow: none;
  background: #ffffff1a;
  color: #fff;
  text-align: start;
}

.places :global([role=tab]:hover) { background: #ffffff33; }
.places :global([role=tab][aria-selected=true]) { background: var(--paper); color: var(--ink); }
.place-name { display: block; font: 700 1rem/1.2 var(--font-heading); }
