.what-if { display: grid; gap: 0.6rem; }
.what-if h2, .what-if p { margin: 0; }
.what-if p { font-size: 0.87rem; }

label { display: grid; grid-template-columns: minmax(0, 1fr) auto; gap: 0 0.5rem; margin: 0; font-size: 0.9rem; }
label input { grid-column: 1 / -1; width: 100%; height: 1.4rem; min-height: 0; }
label b { grid-column: 2; font-variant-numeric: tabular-nums; }
.name { grid-column: 1; overflow-wrap: anywhere; }
.name small { font-size: 0.78rem; color: var(--muted-foreground); font-weight: 400; white-space: nowrap; }

.banner {
  display: flex;
  align-items: center;
  gap: 0.75rem;
  padding: 0.6rem 0.75rem 0.6rem 1rem;
  border-radius: 0.75rem;
  background: #4c2f96;
  color: #fff;
  print-color-adjust: exact;
}

.banner > :global(svg), .banner button { flex: none; }

/* It floats, so that its arrival doesn't move the slider that's being dragged. */
@media screen {
  .banner {
    position: fixed;
    z-index: 5;
    inset: auto 0.75rem 1.25rem;
    width: fit-content;
    margin-inline: auto;
    box-shadow: 0 6px 24px #0004;
  }
}

@media screen and (width < 48rem) {
  .banner { bottom: 4.5rem; font-size: 0.85rem; }
}

@media print {
  .what-if, .banner button { display: none; }
}
