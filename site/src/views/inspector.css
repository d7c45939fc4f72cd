.inspector { border-top: 3px solid var(--primary); }
.inspector .range { font: 600 1.25rem var(--font-times); }

details { margin: 0; padding: 0; border: 0; border-top: 1px solid var(--border); }
summary { min-height: 0; padding-block: 0.4rem; font-weight: 400; }
summary :global(b) { font-weight: 400; }
details > :global(*) { margin-block: 0; }

.so { display: block; padding: 0 0 0.5rem 2.45rem; color: var(--muted-foreground); }
