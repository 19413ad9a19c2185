.promise {
  display: grid;
  grid-template-columns: minmax(0, 1fr);
  gap: 1rem;
  padding: 1.25rem 1.5rem;
  border: 1px solid var(--border);
  border-radius: 0.75rem;
  background: var(--card);
  break-inside: avoid;
}

header { display: flex; align-items: start; gap: 0.5rem; }
h2 { flex: 1; min-width: 0; margin: 0; font-size: 1.2rem; overflow-wrap: anywhere; }

.department {
  display: block;
  color: var(--muted-foreground);
  font-size: 0.85rem;
  font-weight: 500;
}

@media (width < 40rem) {
  .promise { padding: 1rem; }
}
