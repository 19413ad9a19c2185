#!/usr/bin/env node
// Prints timelines that run over several sheets, and checks that each bar stays with its system.
import assert from "node:assert/strict";
import { papers, withTab } from "./chromium.mjs";
import { signInAnd } from "./hospitals.mjs";
import { sheetsOf } from "./pdf.mjs";

// An estimated restore is pale blue. The key has one too, below the last row.
const isBar = ({ color: [red, green, blue] }) => red > 0.5 && green - red > 0.1 && blue > green;

await withTab(async (tab) => {
  await tab.open("/?screen=timeline", signInAnd(120));
  for (const paper of papers) {
    const sheets = sheetsOf(await tab.print(paper));
    assert.deepEqual(
      sheets.map((it) => it.paths.filter(isBar).length),
      sheets.map((it, at) => it.links.length + (at === sheets.length - 1 ? 1 : 0)),
    );
  }
});
