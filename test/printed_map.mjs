#!/usr/bin/env node
// Prints maps, and reads the boxes and the arrows back from the sheets.
import assert from "node:assert/strict";
import { papers, withTab } from "./chromium.mjs";
import { signInAnd, upTo } from "./hospitals.mjs";
import { contains, overlaps, sheetsOf } from "./pdf.mjs";

// The least size of a name that can be read, in points.
const readable = 6;

// The box on whose left or right side a point is.
function boxAt(boxes, { x, y }) {
  return boxes.find((box) => {
    const isAtSide = [box.left, box.right].some((side) => Math.abs(x - side) < (box.right - box.left) / 20);
    return isAtSide && box.bottom < y && y < box.top;
  });
}

// Each line from one box to another, as "A → B", with " in red" after a red one.
function arrowsOn({ links: boxes, lines, shapes }) {
  const tips = shapes.filter((corners) => corners.length === 4).map((corners) => corners[1]);
  const arrows = lines.flatMap(({ from, to, color: [red, green], isWhole }) => {
    const [first, last] = [boxAt(boxes, from), boxAt(boxes, to)];
    if (!first || !last || !isWhole || from.y === to.y && first === last) return [];
    if (!tips.some((tip) => Math.hypot(tip.x - to.x, tip.y - to.y) < (last.top - last.bottom) / 10)) return [];
    return `${first.system} → ${last.system}${red > 2 * green ? " in red" : ""}`;
  });

  // One that's running only is drawn twice.
  return [...new Set(arrows)].sort();
}

// Checks that the map is on one sheet, with these arrows. Returns the size of its smallest name.
function check(sheets, systems, arrows) {
  assert.deepEqual(sheets.flatMap(arrowsOn).sort(), arrows.toSorted());
  assert.equal(sheets.length, 1);

  const [{ links: boxes, texts }] = sheets;
  assert.deepEqual(boxes.map((it) => it.system).sort(), Object.keys(systems).sort());
  assert.ok(texts.some((it) => it.text.startsWith("Dots on any arrow") && it.isWhole), "The key is cut off.");

  return Math.min(...boxes.map((box) => {
    const [name, ready, ...others] = texts.filter((it) => overlaps(box, it) || contains(box, it));
    assert.equal(name?.text, systems[box.system]);
    assert.deepEqual(others, [], `Other text runs into ${name.text}.`);
    assert.ok([name, ready].every((it) => it.isWhole && contains(box, it)), `${name.text} is cut off.`);
    return name.size;
  }));
}

const namesIn = (records) => Object.fromEntries(Object.keys(records.systems).map((id) => [id, id]));

async function checkSignInAnd(tab, count) {
  const records = signInAnd(count);
  const arrows = upTo(count).map((at) => `Sign-in → App ${at + 1}${at === 0 ? " in red" : ""}`);
  await tab.open("/?screen=map", records);
  for (const paper of papers) {
    console.log(`Sign-in and ${count} apps, on ${paper}`);
    const size = check(sheetsOf(await tab.print(paper)), namesIn(records), arrows);
    if (count <= 25) assert.ok(size >= readable, `The names are only ${size} pt.`);
  }
}

await withTab(async (tab) => {
  for (const count of [20, 25, 120]) await checkSignInAnd(tab, count);
});
