.reason {
  display: flex;
  gap: 0.6rem;
  max-width: none;
  margin: 0;
  padding: 0.7rem 0.9rem;
  border-radius: var(--radius);
}

.reason > :global(svg) { flex: none; margin-top: 0.2em; }
.reason > span { color: var(--foreground); }
.reason.warning { background: var(--warning-soft); }
.reason.danger { background: var(--destructive-soft); }

.weak-backups { margin-top: 0.6rem; font-size: 0.87rem; }
.weak-backups ul { margin: 0; padding: 0; list-style: none; }

.not-counted { margin-top: 0.6rem; font-size: 0.87rem; }
.not-counted h3 { margin: 0; font: inherit; font-weight: 600; }
.not-counted p { margin: 0; color: var(--muted-foreground); }
.not-counted ul { margin: 0; padding: 0; list-style: none; }

.paper-only { overflow-wrap: anywhere; }

@media screen {
  .paper-only { display: none; }
}

@media print {
  .screen-only { display: none; }
}
