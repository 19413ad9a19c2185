#!/usr/bin/env node
// Prints maps, and reads the boxes and the arrows back from the sheets.
import assert from "node:assert/strict";
import { papers, withTab } from "./chromium.mjs";
import { drawnHospital, signInAnd, upTo } from "./hospitals.mjs";
import { contains, overlaps, sheetsOf } from "./pdf.mjs";

// The least size of a name that can be read, in points.
const readable = 6;

// A warning above the map's heading may link to systems too.
function boxesOn({ links, texts }) {
  const heading = texts.find((it) => it.text === "Map");
  return links.filter((it) => !heading || it.top < heading.bottom);
}

// The box on whose left or right side a point is.
function boxAt(boxes, { x, y }) {
  return boxes.find((box) => {
    const isAtSide = [box.left, box.right].some((side) => Math.abs(x - side) < (box.right - box.left) / 20);
    return isAtSide && box.bottom < y && y < box.top;
  });
}

// Each line from one box to an arrowhead at another, as "A → B", with " in red" after a red one.
function arrowsOn(sheet) {
  const [boxes, paths] = [boxesOn(sheet), sheet.paths];
  const isClosed = ({ points }) => points[0].x === points.at(-1).x && points[0].y === points.at(-1).y;
  const tips = paths.filter((it) => isClosed(it) && it.points.length === 4).map((it) => it.points[1]);
  const arrows = paths.filter((it) => it.isWhole && !isClosed(it)).flatMap(({ points, color: [red, green] }) => {
    const [first, last] = [boxAt(boxes, points[0]), boxAt(boxes, points.at(-1))];
    if (!first || !last) return [];

    const { x, y } = points.at(-1);
    if (!tips.some((tip) => Math.hypot(tip.x - x, tip.y - y) < (last.top - last.bottom) / 4)) return [];
    return `${first.system} → ${last.system}${red > 2 * green ? " in red" : ""}`;
  });

  // One that's running only is drawn twice.
  return [...new Set(arrows)].sort();
}

// Checks that the map is on one sheet, with these arrows. Returns the size of its smallest name.
function check(sheets, systems, arrows) {
  assert.deepEqual(sheets.flatMap(arrowsOn).sort(), arrows.toSorted());
  assert.equal(sheets.length, 1);

  const [boxes, texts] = [boxesOn(sheets[0]), sheets[0].texts];
  assert.deepEqual(boxes.map((it) => it.system).sort(), Object.keys(systems).sort());
  assert.ok(texts.some((it) => it.text.startsWith("Dots on any arrow") && it.isWhole), "The key is cut off.");

  return Math.min(...boxes.map((box) => {
    const [name, ready, ...others] = texts.filter((it) => overlaps(box, it) || contains(box, it));
    assert.equal(name?.text, systems[box.system]);
    assert.deepEqual(others, [], `Other text runs into ${name.text}.`);
    assert.ok([name, ready].every((it) => it.isWhole && contains(box, it)), `${name.text} is cut off.`);
    return name.size;
  }));
}

const namesIn = (records) => Object.fromEntries(Object.keys(records.systems).map((id) => [id, id]));

async function checkSignInAnd(tab, count) {
  const records = signInAnd(count);
  const arrows = upTo(count).map((at) => `Sign-in → App ${at + 1}${at === 0 ? " in red" : ""}`);
  await tab.open("/?screen=map", records);
  for (const paper of papers) {
    console.log(`Sign-in and ${count} apps, on ${paper}`);
    const size = check(sheetsOf(await tab.print(paper)), namesIn(records), arrows);
    if (count <= 25) assert.ok(size >= readable, `The names are only ${size} pt.`);
  }
}

// The systems' names by their ids, and the arrows as `arrowsOn` words them.
function mapOnScreen() {
  const boxes = [...document.querySelectorAll(".box")];
  const named = boxes.map((it) => [new URL(it.href).searchParams.get("system"), it.querySelector(".name").textContent]);
  const arrows = [...document.querySelectorAll(".arrow")].map(({ dataset }) => {
    const ids = dataset.link.split(" → ").map((name) => named.find((it) => it[1] === name)[0]);
    return `${ids.join(" → ")}${dataset.kind === "plain" ? "" : " in red"}`;
  });

  return [Object.fromEntries(named), arrows];
}

// Zooms in and points at a box, which crops the map on the screen and fades most of it.
async function explore() {
  const zoomIn = document.querySelector('[aria-label="Zoom in"]');
  for (const _ of [1, 2]) zoomIn.click();
  document.querySelector(".box").dispatchEvent(new PointerEvent("pointerenter"));
  await new Promise((resolve) => setTimeout(resolve, 300));
}

async function checkDrawn(tab, seed) {
  const records = drawnHospital(seed);
  const [paper, isLandscape, isExplored, isPhone] = [papers[seed % 2], seed % 5 === 0, seed % 3 === 0, seed % 7 === 0];
  console.log(`Hospital ${seed}`, JSON.stringify({ paper, isLandscape, isExplored, isPhone }));
  await tab.resize(isPhone ? 390 : 1280, 900);
  await tab.open("/?screen=map", records);
  if (isExplored) await tab.run(explore);

  const [, arrows] = await tab.run(mapOnScreen);
  const recorded = Object.entries(records.systems).flatMap(([id, it]) => it.requires.map((other) => `${other} → ${id}`));
  assert.deepEqual(arrows.map((it) => it.replace(" in red", "")).sort(), recorded.sort());
  check(sheetsOf(await tab.print(paper, isLandscape)), namesIn(records), arrows);
}

await withTab(async (tab) => {
  for (const count of [20, 25, 120]) await checkSignInAnd(tab, count);

  await tab.open("/?screen=map");
  for (const paper of papers) {
    console.log(`The made-up hospital, on ${paper}`);
    assert.ok(check(sheetsOf(await tab.print(paper)), ...await tab.run(mapOnScreen)) >= readable);
  }

  for (let seed = 1; seed <= 40; seed++) await checkDrawn(tab, seed);
});
