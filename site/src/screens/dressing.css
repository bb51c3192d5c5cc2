.reminder { margin: 0; padding-block: 0.45rem; background: var(--noteworthy); font-size: 0.88rem; line-height: 1.3; }

/* In one column, the deeds come before the charts. A chart has no control, so the keyboard's order
   is still the order on the screen. */
@media (max-width: 60rem) {
  .sidebar { display: contents; }
  .charts { order: 1; }
}
