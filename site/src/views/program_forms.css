.pair { display: grid; grid-template-columns: minmax(0, 1fr) 5.5rem; gap: 0.75rem; }
.pair input { width: 100%; }
.ticks { columns: 8rem; column-gap: 0.5rem; }
.ticks label { padding-block: 0.2rem; break-inside: avoid; }
.ticks input { scroll-margin-bottom: 7rem; }
