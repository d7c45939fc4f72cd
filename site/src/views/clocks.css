.clock { padding-top: 0.4rem; border-top: 1px solid var(--border); }
.clock header { display: flex; gap: 0.1rem; align-items: center; }
.clock h3 { flex: 1; margin: 0; font-size: 0.9rem; }
.offsets { padding-bottom: 0.3rem; color: var(--primary-text); font: 0.8rem var(--font-times); }

.in-use h2 { outline: none; }
.in-use footer { display: flex; justify-content: end; margin-top: 1rem; }
