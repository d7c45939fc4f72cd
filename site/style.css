@import "stet/look";

@palette { color: #6a4fc9; gray: cool }

:root {
  --first-team: light-dark(#0b84a5, #4cc3e0);
  --second-team: light-dark(#cf7008, #f2a64b);
  --joined: light-dark(#6a4fc9, #ab97f5);
  --team: var(--muted-foreground);
  --font-times: ui-monospace, "SF Mono", Menlo, Consolas, "Liberation Mono", monospace;
}

html, body { background: light-dark(#f3f4f8, #111218); }

[data-team="first"] { --team: var(--first-team); }
[data-team="second"] { --team: var(--second-team); }

.page {
  display: grid;
  grid-template-columns: minmax(0, 1fr);
  gap: 1rem;
  max-width: 92rem;
  margin-inline: auto;
  padding: 1.1rem clamp(0.6rem, 2vw, 1.75rem) 4rem;
  overflow-wrap: anywhere;
}

.panel {
  display: grid;
  grid-template-columns: minmax(0, 1fr);
  gap: 0.75rem;
  align-content: start;
  padding: 1rem 1.1rem;
  border: 1px solid var(--border);
  border-radius: 0.75rem;
  background: var(--card);
}
.panel > header {
  display: flex;
  flex-wrap: wrap;
  gap: 0.4rem 1rem;
  align-items: center;
  justify-content: space-between;
}
.panel h2 { margin: 0; font-size: 1rem; }
.panel p { margin: 0; }

/* The teams' marks differ in shape as well as in color. */
.entry-name { font-weight: 600; }
.entry-name::before {
  content: "●\a0" / "";
  color: var(--team);
}
.entry-name[data-team="second"]::before { content: "■\a0" / ""; }
.sentence .entry-name { color: color-mix(in oklab, var(--team) 70%, var(--foreground)); }
.clock-name { font-weight: 600; }
.clock-name svg { width: 0.9em; height: 0.9em; margin-right: 0.25em; vertical-align: -0.1em; }
.conclusion b { color: var(--foreground); }

.cite {
  flex: none;
  min-width: 2rem;
  padding: 0.1rem 0.25rem;
  border-radius: 0.3rem;
  background: var(--secondary);
  color: var(--muted-foreground);
  font: 0.72rem / 1.3 var(--font-times);
  text-align: center;
}

.caption {
  margin: 0.5rem 0 0.3rem;
  color: var(--muted-foreground);
  font-size: 0.72rem;
  letter-spacing: 0.06em;
  text-transform: uppercase;
}

@media print {
  html, body { background: none; print-color-adjust: exact; }
  .page { padding: 0; }
  .page :is(.screen-only, [role="tablist"]) { display: none; }
}
