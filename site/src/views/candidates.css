.candidate {
  display: flex;
  gap: 0.5rem;
  align-items: center;
  justify-content: space-between;
  width: 100%;
  padding: 0.35rem 0.5rem;
  border-radius: 0.4rem;
  text-align: start;
}
.candidate:hover { background: var(--secondary); }
.candidate small, .candidate .badge { flex: none; }

.ruled-out { color: var(--muted-foreground); }
.ruled-out :global(.entry-name) { font-weight: 400; }
