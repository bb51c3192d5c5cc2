.fate {
  padding: 0.7rem 0.8rem;
  border-radius: 0.7rem;
  background: var(--panel);
  font: italic 1.12rem/1.35 var(--font-heading);
}

.owed { font-weight: 700; }
.feeling path { fill: #ffd3e2; stroke: var(--ink); stroke-width: 4; }
.cross path { fill: var(--unfavorable); }
.feeling text { font: 700 34px var(--font-sans); fill: var(--ink); }
.realization { background: var(--noteworthy); box-shadow: inset 0 0 0 3px var(--gold); }
