#!/usr/bin/env node
// Prints the Systems table, and reads it back from the sheets by its headings.
import assert from "node:assert/strict";
import { papers, withTab } from "./chromium.mjs";
import { drawnHospital } from "./hospitals.mjs";
import { sheetsOf } from "./pdf.mjs";

const headings =
  ["System", "Requires", "Own restore", "Based on", "Earliest return", "Data it could lose", "Promises"];

// Lines may break anywhere, so text is compared without its spaces.
const squeezed = (texts) => texts.join("").replace(/\s/g, "");
const textOf = (runs) => squeezed(runs.map((it) => it.text));

// The area of the one or more lines that spell a heading.
function findHeading(texts, heading) {
  const candidates = texts.flatMap((_, at) => [1, 2, 3].map((count) => texts.slice(at, at + count)));
  const runs = candidates.find((it) => textOf(it) === squeezed([heading]));
  assert.ok(runs?.every((it) => it.isWhole), `A sheet with rows has no “${heading}”.`);

  const least = (side) => Math.min(...runs.map((it) => it[side]));
  return { left: least("left"), right: Math.max(...runs.map((it) => it.right)), bottom: least("bottom") };
}

// The runs of text that are under each heading of a sheet, from the top down.
function columnsOn({ texts }) {
  const areas = headings.map((heading) => findHeading(texts, heading));
  const top = Math.min(...areas.map((it) => it.bottom));
  const footer = texts.find((it) => /^\d+–\d+ of /.test(it.text))?.top ?? 0;
  const columns = headings.map(() => []);
  for (const run of texts.filter((it) => footer < it.bottom && it.top < top)) {
    assert.ok(run.isWhole, `“${run.text}” is cut off.`);
    columns[areas.findLastIndex((it) => it.left < run.right)].push(run);
  }

  return columns.map((runs) => runs.sort((a, b) => Math.abs(a.top - b.top) < 3 ? a.left - b.left : b.top - a.top));
}

// Checks that the sheets have the screen's rows, and that none is split, which could put part of what
// one system requires beside the next. Returns the first sheet's columns.
async function check(tab, paper) {
  const rows = await tab.run(() => {
    return [...document.querySelectorAll("tbody tr")].map((row) => [...row.cells].map((it) => it.innerText));
  });

  const sheets = sheetsOf(await tab.print(paper)).filter((it) => it.links.length > 0);
  for (const sheet of sheets) {
    const own = rows.splice(0, new Set(sheet.links.map((it) => it.system)).size);
    assert.deepEqual(columnsOn(sheet).map(textOf), headings.map((_, at) => squeezed(own.map((cells) => cells[at]))));
  }

  assert.deepEqual(rows, []);
  return columnsOn(sheets[0]);
}

// A hospital with the widest that each column gets: long names, suppliers and times of many days.
function wideHospital(seed) {
  const records = drawnHospital(seed);
  Object.values(records.systems).forEach((it, at) => {
    it.rehearsals = [];  // The links in a warning of future dates would be taken for rows.
    it.name += ["", " of the outpatient pharmacy", "W".repeat(seed * 4)][at * seed % 3];
    it.has_supplier = at % 5 === 0;
    it.estimate = [30, 525599, undefined][at % 7 % 3];
    it.backup = ["not_backed_up", "unknown", { interval: 525599 }][(at + seed) % 3];
  });

  return records;
}

await withTab(async (tab) => {
  await tab.open("/?screen=systems");
  for (const paper of papers) {
    console.log(`The made-up hospital, on ${paper}`);
    const columns = await check(tab, paper);

    // Blood bank's is the third row.
    assert.deepEqual([2, 4, 5].map((at) => columns[at][2].text), ["30 min", "3 h 50 min", "4 h"]);
  }

  for (let seed = 1; seed <= 20; seed++) {
    console.log(`Hospital ${seed}, on ${papers[seed % 2]}`);
    await tab.open("/?screen=systems", wideHospital(seed));
    await check(tab, papers[seed % 2]);
  }
});
