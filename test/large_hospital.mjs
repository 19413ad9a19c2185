#!/usr/bin/env node
// Times the Promises screen of large hospitals whose promises limit data loss.
import assert from "node:assert/strict";
import { withTab } from "./chromium.mjs";
import { tangledHospital } from "./hospitals.mjs";

// Other work on the machine can slow any one opening, so this is the best of three.
async function timeToOpen(tab, records) {
  const times = [];
  for (const _ of [1, 2, 3]) times.push(await tab.open("/", records));
  return Math.round(Math.min(...times));
}

// A slow machine may miss the target, so long as the limits don't make it take over twice as long.
async function checkOpensWithin(tab, target, size, hasCircle) {
  const unlimited = tangledHospital(size, hasCircle);
  for (const promise of Object.values(unlimited.promises)) delete promise.loss_limit;
  const [without, took] = [await timeToOpen(tab, unlimited), await timeToOpen(tab, tangledHospital(size, hasCircle))];

  console.log(`${size} systems ${hasCircle ? "with" : "without"} a circle: ${took} ms, or ${without} ms with no limits`);
  assert.ok(took <= Math.max(target, 2 * without), `It should open within ${target} ms.`);
  assert.equal(await tab.run(() => document.querySelectorAll(".promise").length), size / 2);
}

function cardOfSystem1() {
  const card = document.querySelector('.promise:has(h2 [href$="=System%201"])');
  const texts = (selector) => [...card.querySelectorAll(selector)].map((it) => it.innerText.trim());
  return texts("header .badge, :scope > .figures > :nth-child(2) dd, .weak-backups a:first-child, .loss button");
}

await withTab(async (tab) => {
  await checkOpensWithin(tab, 2000, 300, true);
  const worst = [1, 0, 299, 298, 292, 279, 149, 285, 291, 278, 272, 146].map((it) => `System ${it}`);
  assert.deepEqual(await tab.run(cardOfSystem1), ["Broken", "Blocked", ...worst, "Show all 266"]);

  await checkOpensWithin(tab, 2000, 300, false);
  await checkOpensWithin(tab, 5000, 600, true);
});
