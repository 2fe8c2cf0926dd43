/* The call sheet. Its table scrolls, so that the headings stay in view. */
.call-sheet {
  display: flex;
  flex: 1;
  flex-direction: column;
  gap: 0.75rem;
  min-width: 0;
  min-height: 0;
  padding: 0.9rem 1.25rem 0;
  background: var(--background);
  font-variant-numeric: tabular-nums;
}

.sheet-table { min-height: 0; overflow: auto; }
.waits { color: var(--waiting); }
