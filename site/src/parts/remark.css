.remark { --portrait: 2.75rem; display: flex; gap: 0.7rem; margin: 0; }
.said { margin: 0; font: italic 1.05rem/1.3 var(--font-heading); }
.about { margin: 0.25rem 0 0; font-size: 0.8rem; color: var(--faded); }
