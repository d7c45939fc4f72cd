.form-dialog { width: 30rem; }

.pair { display: grid; grid-template-columns: repeat(2, minmax(0, 1fr)); gap: 0.4rem 0.75rem; }
.pair.uneven { grid-template-columns: 6.5rem minmax(0, 1fr); }
.pair small { grid-column: 1 / -1; }
