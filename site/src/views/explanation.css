.explanation { width: 60rem; max-width: calc(100vw - 1rem); }
.explanation h2 { outline: none; }
.explanation p { margin: 0.4rem 0 0.9rem; }
.explanation ol { margin: 0; padding: 0; }
.explanation footer { display: flex; gap: 0.5rem; justify-content: end; margin-top: 1rem; }

.subject, .crux { color: var(--foreground); }
.crux { padding: 0.75rem 1rem; border-radius: 0.5rem; background: var(--destructive-soft); }

.step {
  display: grid;
  grid-template-columns: auto minmax(0, 1fr) minmax(0, 1.1fr) 10.5rem;
  gap: 0.4rem 0.9rem;
  align-items: center;
  margin: 0;
  padding-block: 0.55rem;
  border-top: 1px solid var(--border);
}
.step[data-standing="refused"] .cite {
  background: var(--destructive-fill);
  color: var(--destructive-foreground);
}
.step small { display: block; color: var(--muted-foreground); }
.remedies { display: flex; gap: 0.35rem; justify-content: end; }

.rail { position: relative; height: 1rem; margin-top: 0.2rem; background: var(--secondary); }
.gulf {
  position: absolute;
  inset-block: 0;
  min-width: 2px;
  background: repeating-linear-gradient(135deg, var(--destructive) 0 1.5px, transparent 0 5px);
}
.ray {
  position: absolute;
  inset-block: 0;
  background: linear-gradient(var(--toward, to left), var(--team), transparent);
}
.ray.onward { --toward: to right; }

@media (width < 48rem) {
  .step { grid-template-columns: auto minmax(0, 1fr); align-items: start; }
  .follows, .remedies { grid-column: 2; justify-content: start; }
}
