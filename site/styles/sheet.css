/* The call sheet. Its table scrolls, so that the headings stay in view. */
.call-sheet {
  display: flex;
  flex: 1;
  flex-direction: column;
  gap: 0.75rem;
  min-width: 0;
  min-height: 0;

  /* Any spare width would go to the last column, and push it away from the rest. */
  padding: 0.9rem max(1.25rem, (100% - 1210px) / 2) 0;
  background: var(--background);
  font-variant-numeric: tabular-nums;
}

.sheet-table { min-height: 0; overflow: auto; }
.waits { color: var(--waiting); }
