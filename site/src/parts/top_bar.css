.top-bar {
  display: flex;
  flex-wrap: wrap;
  align-items: center;
  justify-content: space-between;
  gap: 0.3rem 1rem;
  padding: 0.5rem 0;
}

hgroup { display: block; margin: 0; }
h1 { margin: 0; font-size: 1.55rem; font-style: italic; line-height: 1.1; color: #fff; }
.season-name { margin: 0; font: 700 0.9rem/1.2 var(--font-heading); color: var(--gold); }
.tools { display: flex; }
.tools button { padding-inline: 0.6rem; color: var(--foam); }
.tools button:enabled:hover { background: #ffffff26; color: #fff; }
.tools button:disabled { opacity: 0.4; }

.progress { display: flex; align-items: center; gap: 0.8rem; }
.tide-count { font: 700 1rem var(--font-heading); }

.tides {
  --portrait: 1.9rem;
  display: flex;
  align-items: center;
  gap: 0.5rem;
}

.tides li { display: grid; margin: 0; border-radius: 1rem; }
.tides li:has(~ [aria-current=step]) { opacity: 0.35; filter: grayscale(1); }
.tides [aria-current=step] { box-shadow: 0 0 0 2px var(--deep), 0 0 0 5px var(--gold); }

.ball {
  padding: 0.25rem 0.7rem;
  background: #ffffff26;
  font: 700 0.95rem var(--font-heading);
  color: var(--gold);
}

/* The buttons keep their words for screen readers. */
@media (max-width: 75rem) {
  .tools span {
    position: absolute;
    width: 1px;
    height: 1px;
    overflow: hidden;
    clip-path: inset(50%);
  }
}

@media (max-width: 40rem) {
  .top-bar { gap: 0.3rem 0; }
  hgroup { width: 100%; }
  h1 { font-size: 1.3rem; }
  .tide-count { position: absolute; top: 1.85rem; right: 0.9rem; }
  .tides { --portrait: 1.5rem; gap: 0.4rem; padding-inline-start: 0.3rem; }
  .ball { padding: 0.15rem 0.5rem; font-size: 0.85rem; }
  .tools button { padding-inline: 0.55rem; }
}
