.marks { min-width: 0; }
.marks > small { color: var(--muted-foreground); }
.boxes { display: grid; gap: 0.5rem; }

/* A long list scrolls by itself, so that Save stays in sight. The padding is for the focus ring. */
@media screen {
  .scrolling .boxes { max-height: max(6rem, 100dvh - 27rem); margin: -0.25rem; padding: 0.25rem; overflow-y: auto; }
}
