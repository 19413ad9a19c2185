@import "stet/look";

@palette { color: #0f6b78 }

:root {
  --what-if: light-dark(#6a45c7, #b49cf5);
  --radius: 0.5rem;
  --font-size: 15px;
  --font-heading: Charter, "Bitstream Charter", "Sitka Text", Cambria, Georgia, serif;
}

body { background: var(--sidebar); }
main.flow { padding-bottom: 6rem; }
h1, .system-link, dialog { overflow-wrap: anywhere; }
h1 { font-size: clamp(1.7rem, 4vw, 2.4rem); }

.segmented { align-self: start; justify-self: start; }
.cards { display: grid; grid-template-columns: minmax(0, 1fr); gap: 1rem; margin: 0; padding: 0; list-style: none; }

.system-link { color: inherit; text-decoration: underline dotted var(--input); text-underline-offset: 0.2em; }
.system-link:hover { color: var(--primary-text); text-decoration-style: solid; }
h2 .system-link { text-decoration: none; }

/* A row of large figures, each under its label. */
.figures { display: grid; grid-auto-flow: column; grid-auto-columns: 1fr; gap: 0.75rem; margin: 0; }
.figures dt { color: var(--muted-foreground); font-size: 0.8rem; font-weight: 400; }
.figures dd { margin: 0; font-size: clamp(1.05rem, 2.4vw, 1.45rem); font-weight: 600; line-height: 1.25; }

/* A restore that's drawn to scale is solid if it was rehearsed, and pale if it's only an estimate. */
.restore {
  --fill: light-dark(#17707d, #3f9fae);
  border-radius: 4px;
  background: var(--fill);
  box-shadow: inset 0 0 0 1px var(--card);
  color: light-dark(#fff, #06181b);
  print-color-adjust: exact;
}

.restore[data-basis="estimated"] { --fill: light-dark(#a9d3d9, #27555d); color: var(--foreground); }

.figures dd.detail { margin-top: 0.2rem; color: var(--muted-foreground); font-size: 0.8rem; font-weight: 400; }

.panel { padding: 1.25rem 1.5rem; border: 1px solid var(--border); border-radius: 0.75rem; background: var(--card); }
.panel h2 { margin: 0 0 0.5rem; font-size: 1.2rem; }
.panel > p { margin: 0; }

.with-aside { display: grid; grid-template-columns: minmax(0, 1fr) 22rem; align-items: start; gap: 1.25rem; }

@media (width < 62rem) {
  .with-aside { grid-template-columns: minmax(0, 1fr); }
}

/* On a tablet the top bar has no room for both the name and the screens. */
@media screen and (48rem <= width < 66rem) {
  .brand > span, .shell nav svg { display: none; }
}

@media (width < 40rem) {
  .panel { padding: 1rem; }
}

.form-dialog { width: 30rem; }
.field { display: grid; gap: 0.35rem; }
.row > h2 { margin: 0; font-size: 1.2rem; }
.restore[data-basis="what_if"] { --fill: var(--what-if); }
.is-what-if { color: var(--what-if); }
.badge.supplier { margin-inline: 0.15rem; padding-block: 0; font-size: 0.8rem; }

.neighbors > button { margin-bottom: 0.6rem; }

.gaps p + p { margin-top: 0.6rem; }
.gaps p { font-size: 0.87rem; }

.legend { display: flex; flex-wrap: wrap; gap: 0.25rem 1.25rem; max-width: none; padding-top: 0.5rem; color: var(--muted-foreground); font-size: 0.8rem; }
.legend span { display: inline-flex; align-items: center; gap: 0.4rem; }

@media print {
  body { background: none; }
  main.flow { padding-bottom: 0; }
  main button:not(.link, .table-sort), .segmented { display: none; }
  .gaps .system-link { text-decoration: none; }
}
