.workbench { display: grid; grid-template-columns: minmax(0, 1fr); gap: 1rem; }
.workbench aside { display: grid; gap: 1rem; align-content: start; }

@media (width >= 64rem) {
  .workbench { grid-template-columns: minmax(0, 1fr) 24rem; grid-template-rows: auto 1fr; }
  .workbench aside {
    position: sticky;
    top: 1rem;
    grid-area: 1 / 2 / 3;
    align-self: start;
    max-height: calc(100dvh - 2rem);
    overflow-y: auto;
  }
}

.stage { margin: 0; padding: 0; }
