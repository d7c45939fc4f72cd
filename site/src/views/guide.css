.guide { padding-inline: 1.1rem; color: var(--muted-foreground); }
.guide ol { display: grid; gap: 0.3rem; margin: 0; padding-left: 1.2rem; }
.guide li { margin: 0; }
.guide b { color: var(--foreground); }
