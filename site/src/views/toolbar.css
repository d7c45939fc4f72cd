.toolbar { display: flex; flex-wrap: wrap; gap: 0.5rem 1.5rem; align-items: center; }
.toolbar hgroup { flex: 1 1 16rem; }
.toolbar h1 { margin: 0; font-size: 1.6rem; }

.product {
  margin: 0;
  color: var(--primary-text);
  font-size: 0.72rem;
  font-weight: 700;
  letter-spacing: 0.08em;
  text-transform: uppercase;
}

.tools { display: flex; gap: 0.1rem; align-items: center; }
