.review { display: grid; grid-template-columns: minmax(0, 1fr); gap: 1rem; }
.review :global(tr) { --row-background: var(--card); }
.review :global(th) { background: var(--card); }
.review :global(td.clock-cell) { font-family: var(--font-times); white-space: nowrap; }
/* The table's own least width for a column is too much for six of them on paper. */
.review :global(td.wrap) { min-inline-size: 5.5rem; }
.review :global(td.what-cell) { font-weight: 600; }

/* A seventh column only fits on paper in smaller type. */
@media print {
  .review.has-since-start :global(:is(th, td)) { font-size: 0.75rem; }
  .review.has-since-start :global(td.wrap) { min-inline-size: 4.6rem; }
}

.start-choice { max-inline-size: 24rem; }

.record ul { display: grid; gap: 0.4rem; margin: 0; padding: 0; }
.record li { display: flex; gap: 0.6rem; align-items: baseline; margin: 0; break-inside: avoid; }
