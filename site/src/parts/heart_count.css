.hearts {
  display: inline-flex;
  align-items: center;
  gap: 0.15em;
  font-weight: 700;
  white-space: nowrap;
  color: var(--faded);
}

.hearts :global(svg) { width: 0.95em; height: 0.95em; }
.liked { color: var(--liked, #c2255c); }
.liked :global(svg) { fill: currentColor; }
.disliked { color: var(--disliked, #3a4a8c); }
