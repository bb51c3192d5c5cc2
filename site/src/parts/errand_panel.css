.errand { margin-top: 0.75rem; }
h3 { margin: 0; font-size: 1.1rem; line-height: 1.25; }
p { margin: 0; font-size: 0.82rem; line-height: 1.3; }
.reason { font-style: italic; color: var(--faded); }

.status-line {
  display: flex;
  flex-wrap: wrap;
  align-items: center;
  gap: 0.3rem 0.6rem;
  margin: 0.6rem 0 0.4rem;
}

.judgment { padding: 0.15rem 0.6rem; border-radius: 1rem; background: var(--unfavorable); font-weight: 700; }
.done { background: var(--achieved); color: #fff; }

.originals {
  --portrait: 2rem;
  display: grid;
  grid-template-columns: repeat(auto-fit, minmax(min(8rem, 100%), 1fr));
  gap: 0.5rem;
}

li { display: flex; gap: 0.35rem; margin: 0; }
.owes { font-style: italic; color: var(--faded); }
