.chain-bar {
  position: relative;
  height: 2rem;
  margin-bottom: 0.9rem;
  border-radius: 4px;
  background: var(--secondary);
}

.chain-bar.has-due { margin-top: 1.3rem; }
.chain-bar > span { position: absolute; top: 0; bottom: 0; }

.restore { display: flex; align-items: center; overflow: hidden; font-size: 0.8rem; }
.restore > span { padding-inline: 0.5rem; overflow: hidden; text-overflow: ellipsis; white-space: nowrap; }

/* This turns whatever lies past the promised time red. */
.overrun {
  right: 0;
  background: #d2503f;
  mix-blend-mode: color;
  pointer-events: none;
  print-color-adjust: exact;
}

.chain-bar > .due { top: -1.4rem; bottom: -5px; width: 2px; margin-left: -1px; background: var(--foreground); }
.due > span { position: absolute; top: -0.15rem; left: 0.45rem; font-size: 0.75rem; font-weight: 600; white-space: nowrap; }
.due.at-end > span { right: 0.45rem; left: auto; }

.chain-steps { display: flex; flex-wrap: wrap; gap: 0.2rem 0.5rem; margin: 0; padding: 0; font-size: 0.87rem; list-style: none; }
.chain-steps li { margin: 0; }
.chain-steps li:not(:last-child)::after { content: "→" / ""; margin-inline-start: 0.5rem; color: var(--muted-foreground); }
.chain-steps b { font-weight: 600; white-space: nowrap; }
.chain-steps small:not(.is-what-if) { color: var(--muted-foreground); font-style: italic; }
