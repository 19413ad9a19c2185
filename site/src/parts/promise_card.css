.promise {
  display: grid;
  grid-template-columns: minmax(0, 1fr);
  gap: 1rem;
  padding: 1.25rem 1.5rem;
  border: 1px solid var(--border);
  border-radius: 0.75rem;
  background: var(--card);
  break-inside: avoid;
}

.promise > header { display: flex; align-items: center; gap: 0.5rem; }
.buttons { display: flex; color: var(--muted-foreground); }
h2 { flex: 1; min-width: 0; margin: 0; font-size: 1.2rem; overflow-wrap: anywhere; }

.department {
  display: block;
  color: var(--muted-foreground);
  font-size: 0.85rem;
  font-weight: 500;
}

@media (width < 40rem) {
  .promise { padding: 1rem; }
  .also-late li { margin-top: 0.5rem; }
}

.also-late, .loss p { color: var(--muted-foreground); font-size: 0.87rem; }
.also-late p, .loss p { margin: 0; }
.also-late ul { margin: 0.25rem 0 0; padding: 0; list-style: none; }
.also-late li { display: flex; justify-content: space-between; gap: 1rem; margin: 0.15rem 0 0; }
.also-late b { color: var(--destructive); font-weight: 600; white-space: nowrap; }

.loss { padding-top: 0.8rem; border-top: 1px solid var(--border); }
.loss p { display: flex; gap: 0.5rem; }
.loss p > :global(svg) { flex: none; margin-top: 0.2em; }
