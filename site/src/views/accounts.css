.accounts {
  display: grid;
  grid-template-columns: repeat(auto-fit, minmax(min(24rem, 100%), 1fr));
  gap: 1rem;
  align-items: start;
}

.account { gap: 0.5rem; border-top: 3px solid var(--team); }

.entry { padding-top: 0.4rem; border-top: 1px solid var(--border); }
.entry-heading { display: flex; gap: 0.1rem; align-items: center; }
.entry-heading h3 { flex: 1; margin: 0; font-size: 0.9rem; }
