.welcome { display: grid; gap: 1.25rem; max-width: 42rem; margin: 2rem auto; padding: clamp(1.25rem, 5vw, 3rem); }
.welcome h1, .welcome ol { margin: 0; }
.welcome li + li { margin-top: 0.6rem; }

.example {
  max-width: none;
  margin-block: -0.75rem 1.25rem;
  padding: 0.55rem 1rem;
  border-radius: var(--radius);
  background: var(--selected);
  font-size: 0.9rem;
}
