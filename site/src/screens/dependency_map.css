.map { position: relative; width: calc(var(--width) * 1px); max-width: 100%; margin: 1rem auto 2.5rem; container-type: inline-size; }
.map > svg { display: block; width: 100%; }
.box, .arrow, .beads { transition: opacity 0.15s; }
.dimmed { opacity: 0.2; }

[data-kind] { --line: var(--input); --weight: 1.25px; }
[data-kind="late"] { --line: var(--destructive-fill); --weight: 2.5px; }
[data-kind="circular"] { --line: var(--destructive-fill); --weight: 2px; stroke-dasharray: 4 3; }

.arrow { fill: none; stroke: var(--line); stroke-width: var(--weight); marker-end: url(#arrowhead); }
marker path { fill: var(--input); fill: context-stroke; }

/* Dots are strung along an arrow that's running only, so that its own line still shows its kind. */
.beads { fill: none; stroke: var(--line); stroke-width: 7px; stroke-linecap: round; stroke-dasharray: 0 16; stroke-dashoffset: 5; }

.box {
  position: absolute;
  display: grid;
  grid-template-columns: minmax(0, 1fr) auto;
  align-content: center;
  padding-inline: 0.75em 0.5em;
  overflow: hidden;
  border: 1px solid var(--edge, var(--input));
  border-radius: 0.55em;
  background: var(--muted);
  color: var(--foreground);
  line-height: 1.35;
  text-decoration: none;
}

.box[data-standing="broken"] { --edge: var(--destructive); background: var(--destructive-soft); }
.box[data-standing="undecided"] { --edge: var(--warning); background: var(--warning-soft); }
.box[data-standing="kept"] { --edge: var(--success); background: var(--success-soft); }
.name, .ready { overflow: hidden; text-overflow: ellipsis; white-space: nowrap; }
.name { grid-column: 1 / -1; font-weight: 600; }
.ready { color: var(--muted-foreground); font-size: 0.9em; }
.sign :global(svg) { display: block; width: 1.15em; height: 1.15em; }

.legend svg { flex: none; }
.legend .line { stroke: var(--input); }
.legend i { width: 1.75rem; border-top: var(--weight) solid var(--line); }
.legend i[data-kind="circular"] { border-top-style: dashed; }

/* On a phone the whole map is short, so the frame keeps some room to zoom into. */
.panel :global(.zoomable-frame) { min-height: 22rem; }

/* Split over sheets, the boxes would part from their arrows. So the map shrinks into the room that
   the heading and the key leave on one, and is shown whole, however it was zoomed or traced. */
@media print {
  :global(.shell):has(.map) { display: flex; flex-direction: column; height: 100vh; }
  :global(main):has(.map) { display: flex; flex-direction: column; width: 100%; min-height: 0; padding-top: 1rem; }
  .panel { min-height: 0; margin-top: 0; padding: 0; border: none; }
  .panel :global(:has(.room)) { display: contents; }
  .panel :global(.zoomable-buttons) { display: none; }
  .box, .arrow, .beads { opacity: 1; transition: none; }

  .room {
    display: flex;
    justify-content: center;
    width: calc(var(--width) * 1px);
    max-width: 100%;
    min-height: 0;
    margin-inline: auto;
    aspect-ratio: var(--width) / var(--height);
    container-type: size;
  }

  /* A tall map may be half as wide again as its shape, which makes its text that much larger. It's
     laid out large and then scaled down, since small boxes would be rounded to whole pixels. */
  .map {
    --enlarged: 20;
    flex: none;
    width: calc(var(--enlarged) * min(100cqw, 150cqh * var(--width) / var(--height)));
    max-width: none;
    height: calc(var(--enlarged) * 100cqh);
    margin: 0;
    scale: calc(1 / var(--enlarged));
    transform-origin: top;
  }

  .map > svg { height: 100%; }
  .box { border-width: 0.09em; line-height: 1.15; }

  /* Chromium drops an arrowhead whose clip is thinner than a pixel. */
  marker { overflow: visible; }
}
