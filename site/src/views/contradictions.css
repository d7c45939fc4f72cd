.contradictions { border-top: 3px solid var(--destructive); }
.verdict { padding-left: 2.45rem; font-size: 0.82rem; }
