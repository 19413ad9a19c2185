/* Paper doesn't scroll sideways, so the table is set closer and names wrap, until all seven columns fit. */
@media print {
  .panel { padding: 0; border: none; }
  .panel :global(table) { font-size: 0.87rem; }
  .panel :global(:is(th, td)) { height: auto; padding: 0.25rem 0.4rem; }
  .panel :global(th) { font-size: 0.78rem; }
  .panel :global(.table-sort svg) { display: none; }
  .panel :global(td:nth-child(-n + 2)) { min-width: 7rem; overflow-wrap: anywhere; }

  /* The rest of a row, at the top of a sheet, would read as what the next system requires. */
  .panel :global(tr) { break-inside: avoid; }
}
