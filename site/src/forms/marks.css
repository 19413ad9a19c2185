.marks { min-width: 0; }
.marks > small { color: var(--muted-foreground); }
.boxes { display: grid; gap: 0.5rem; }
