/* The call sheet. Its table scrolls, so that the headings stay in view. */
.call-sheet {
  display: flex;
  flex: 1;
  flex-direction: column;
  gap: 0.75rem;
  min-width: 0;
  min-height: 0;

  /* Any spare width would push the columns apart. */
  padding: 0.9rem max(1.25rem, (100% - 75.625rem) / 2) 0;
  background: var(--background);
  font-variant-numeric: tabular-nums;
}

.sheet-table { min-height: 0; overflow: auto; }

/* Each column is as wide as its words, at any font. Only the soloist's, which are typed, may wrap. */
.sheet-table table { min-width: 0; table-layout: auto; }
.sheet-table td:not(.wrap) { white-space: nowrap; }
.sheet-table td.wrap { min-width: 10.5rem; overflow-wrap: anywhere; }

.waits { color: var(--waiting); }
