.chart {
  --names: 13.5rem;
  --when: 7rem;
  --order: 4.6rem;
  --preview: 0.8rem;
  container-type: inline-size;
}

.legend {
  display: flex;
  flex-wrap: wrap;
  gap: 0.25rem 1rem;
  margin: 0;
  padding: 0;
  color: var(--muted-foreground);
  font-size: 0.8rem;
}
.legend li { display: flex; align-items: center; gap: 0.4rem; margin: 0; }
.swatch { width: 1.2rem; height: 0.65rem; }

.plot { position: relative; padding-top: 1.9rem; }

.ticks { position: absolute; inset: 1.7rem var(--order) 0 calc(var(--names) + var(--when)); }
.tick { position: absolute; inset-block: 0; border-left: 1px solid var(--border); }
.tick span {
  position: absolute;
  bottom: calc(100% + 0.2rem);
  translate: -50%;
  color: var(--muted-foreground);
  font: 0.7rem / 1.1 var(--font-times);
  text-align: center;
  overflow-wrap: normal;
}

.event {
  position: relative;
  display: grid;
  grid-template-columns: var(--names) var(--when) 1fr var(--order);
  gap: 0;
  align-items: center;
  width: 100%;
  min-height: 2.7rem;
  border-radius: 0.4rem;
  text-align: start;
}
.event:hover { background: color-mix(in oklab, var(--foreground) 4%, transparent); }
.event[aria-pressed="true"] {
  background: color-mix(in oklab, var(--joined) 10%, transparent);
  box-shadow: inset 0 0 0 1.5px var(--joined);
}
.names { display: grid; gap: 0.1rem; padding: 0.3rem 0.5rem; }

/* A line is kept clear below each range for its preview, and as much above, to center the range. */
.times {
  position: relative;
  display: grid;
  grid-template-rows: auto minmax(var(--preview), auto);
  padding-top: var(--preview);
  font: 0.8rem var(--font-times);
}
.was, .would-be { color: var(--primary-text); font-size: 0.7rem; line-height: 0.8rem; }
.would-be { position: absolute; bottom: 0; white-space: nowrap; }
.unseen { visibility: hidden; }

.order { justify-self: center; color: var(--muted-foreground); font-size: 0.75rem; }
.order:is([data-order="before"], [data-order="after"]) {
  padding: 0.05rem 0.5rem;
  border-radius: 1rem;
  background: var(--accent);
  color: var(--foreground);
  font-weight: 600;
}

.track { position: relative; height: 1.4rem; }
.span { position: absolute; transition: left 0.5s ease, right 0.5s ease; }
.span.outline { inset-block: 0; }
.span.bar { inset-block: 0.25rem; }

/* The shadow keeps a range of no width in sight, without moving its ends. */
.bar { border-radius: 2px; background: var(--team); box-shadow: 0 0 0 1.5px var(--team); }
.bar.joined { --team: var(--joined); }
.outline {
  border: 1px dashed color-mix(in oklab, var(--team) 65%, transparent);
  border-radius: 4px;
  background: color-mix(in oklab, var(--team) 9%, transparent);
}

.open-start { mask-image: linear-gradient(to right, transparent, black 90%); }
.open-end { mask-image: linear-gradient(to left, transparent, black 90%); }
.open-start.open-end { mask-image: linear-gradient(to right, transparent, #0005, transparent); }

@container (width < 54rem) {
  .tick:nth-child(odd) span { display: none; }
}

@container (width < 40rem) {
  .tick { border-color: color-mix(in oklab, var(--border) 50%, transparent); }
  .ticks { inset-inline: 0; }
  .event { grid-template-columns: 1fr auto auto; padding-bottom: calc(0.5rem + var(--preview) / 2); }
  .order { grid-area: 1 / 2; margin-right: 0.5rem; }
  .times { position: static; grid-area: 1 / 3; grid-template-rows: none; padding: 0 0.5rem 0 0; }

  /* Here the clear line is above the track, where a long preview can't run into a name. */
  .would-be { grid-area: 2 / 1 / 3 / -1; inset: 0 0.5rem auto auto; }
  .track { grid-column: 1 / -1; margin-top: var(--preview); }
}

@media print {
  .chart { --preview: 0rem; }
}

@media (prefers-reduced-motion: reduce) {
  .span { transition: none; }
}
