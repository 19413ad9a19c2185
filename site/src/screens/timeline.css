/* The slider, the ticks and each row share these columns, so that they line up. */
.line { display: grid; grid-template-columns: 11.5rem minmax(0, 1fr) 6rem; align-items: center; column-gap: 1rem; }
.line > .track, .line > input { grid-column: 2; }
.line > input { width: calc(100% + 1rem); max-width: none; margin-inline: -0.5rem; }
.panel.stack { --gap: 0.5rem; }

/* Nothing above the slider changes its size with the clock, so that the slider never moves. */
.play { min-width: 13em; }
.situation { display: grid; grid-template: auto 1.5rem / 11.5rem minmax(0, 1fr); align-items: baseline; gap: 0 1rem; }

/* A long reading runs on into the empty space below it. */
.situation h2 { height: 1lh; margin: 0; font-size: 1.45rem; font-variant-numeric: tabular-nums; }
.situation p { margin: 0; }
.counts { display: flex; flex-wrap: wrap; gap: 0 1.1rem; font-variant-numeric: tabular-nums; }
.overdue { display: flex; grid-column: -2; align-items: baseline; gap: 0.5rem; }
.overdue > :global(button) { flex: none; color: inherit; font-weight: 600; font-variant-numeric: tabular-nums; }
.overdue :global(svg) { margin-inline-start: 0.2rem; vertical-align: middle; }
.overdue ul { margin: 0; padding: 0; overflow-wrap: anywhere; list-style: none; }

@media screen {
  .names { overflow: hidden; text-overflow: ellipsis; white-space: nowrap; }
}

[data-stage]::before {
  content: "";
  display: inline-block;
  box-sizing: border-box;
  width: 0.65rem;
  height: 0.65rem;
  margin-inline-end: 0.45rem;
  border: 2px solid currentColor;
  border-radius: 50%;
  color: var(--input);
}

[data-stage="back"]::before { background: currentColor; color: var(--success-mark); }
[data-stage="restoring"]::before { background: linear-gradient(90deg, currentColor 50%, transparent 0); color: var(--primary-text); }
[data-stage="unknown"]::before { border-style: dotted; color: var(--warning-mark); }
[data-stage="blocked"]::before { border-radius: 1px; background: currentColor; color: var(--destructive-fill); }

.chart { position: relative; padding-top: 1.5rem; }
.chart ol { margin: 0; padding: 0; list-style: none; }
.chart li { margin: 0; font-size: 0.9rem; transition: opacity 0.15s; break-inside: avoid; }
.name { overflow: hidden; text-overflow: ellipsis; white-space: nowrap; }
.ready { font-variant-numeric: tabular-nums; text-align: end; }

@media (hover: hover) {
  .dimmed { opacity: 0.35; }
}

.track { position: relative; height: 1.8rem; }
.track > span { position: absolute; }
.track > .restore, .track > .held { top: 0.3rem; bottom: 0.3rem; min-width: 4px; }
.held { box-sizing: border-box; border: 1px dashed var(--muted-foreground); border-radius: 4px; }
.no-time { top: 50%; max-width: 100%; padding-inline: 0.5rem; overflow: hidden; font-size: 0.8rem; font-style: italic; text-overflow: ellipsis; white-space: nowrap; translate: 0 -50%; }

.backdrop { position: absolute; inset: 0; align-items: stretch; pointer-events: none; }
.backdrop .track { height: auto; }
.tick { top: 1.3rem; bottom: 0; border-left: 1px solid var(--border); }
.tick > span { position: absolute; bottom: 100%; color: var(--muted-foreground); font-size: 0.75rem; white-space: nowrap; translate: -50% 0; }
.future { z-index: 1; top: 1.3rem; right: 0; bottom: 0; border-left: 2px solid var(--foreground); background: #80808018; }

.late { top: calc(50% - 1px); border-top: 2px dashed var(--destructive-fill); pointer-events: none; }
.deadline { z-index: 2; width: 0.9rem; height: 0.9rem; background: currentColor; clip-path: polygon(50% 0, 100% 50%, 50% 100%, 0 50%); print-color-adjust: exact; }
.deadline.danger { clip-path: polygon(20% 0, 50% 30%, 80% 0, 100% 20%, 70% 50%, 100% 80%, 80% 100%, 50% 70%, 20% 100%, 0 80%, 30% 50%, 0 20%); }
.deadline.warning { clip-path: circle(42%); }
.deadline.is-later { clip-path: polygon(20% 0, 100% 50%, 20% 100%); }
.track > .deadline { top: 50%; translate: -50% -50%; }

.legend .restore, .legend .held { width: 1.5rem; height: 0.9rem; }

/* On a phone, each track gets the full width, under its name. */
@media (width < 48rem) {
  .line { grid-template-columns: minmax(0, 1fr) auto; }
  .line > .track, .line > input { grid-column: 1 / -1; }
  li > .track { grid-row: 2; height: 1.5rem; }
  .situation { grid-template: auto auto 1.5rem / minmax(0, 1fr); row-gap: 0.25rem; }
  .name, .ready { position: relative; z-index: 2; justify-self: start; max-width: 100%; margin-inline: -3px; padding-inline: 3px; background: var(--card); }
  .ready { max-width: none; }
  .tick:nth-child(even) > span { display: none; }
}

/* Paper has no list to open, so the line grows to hold every name. */
@media print {
  .situation { grid-template-rows: none; }
}
