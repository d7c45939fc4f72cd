.statements { display: grid; margin: 0; padding: 0; outline: none; }
.statements:empty { display: none; }

.statement { display: flex; gap: 0.1rem; align-items: start; margin: 0; padding-block: 0.2rem; }
.statement > .cite { margin-top: 0.3rem; }
.statement > div { flex: 1; min-width: 0; padding: 0.2rem 0.45rem 0; }
.statement small { display: flex; gap: 0.4rem; align-items: center; color: var(--muted-foreground); }

.statement[data-standing="withdrawn"] :global(.sentence) {
  color: var(--muted-foreground);
  text-decoration: line-through;
}
