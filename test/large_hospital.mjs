#!/usr/bin/env node
// Times the Promises screen of large hospitals whose promises limit data loss.
import assert from "node:assert/strict";
import { withTab } from "./chromium.mjs";
import { tangledHospital } from "./hospitals.mjs";

// Other work on the machine can slow any one opening, so there are a few tries.
async function checkOpensWithin(tab, limit, size, hasCircle) {
  const times = [];
  while (times.length < 5 && !(times.at(-1) <= limit)) {
    times.push(Math.round(await tab.open("/", tangledHospital(size, hasCircle))));
  }

  console.log(`${size} systems ${hasCircle ? "with" : "without"} a circle: ${times.join(", ")} ms`);
  assert.ok(times.at(-1) <= limit, `It should open within ${limit} ms.`);
  assert.equal(await tab.run(() => document.querySelectorAll(".promise").length), size / 2);
}

function cardOfSystem1() {
  const card = document.querySelector('.promise:has(h2 [href$="=System%201"])');
  const texts = (selector) => [...card.querySelectorAll(selector)].map((it) => it.innerText.trim());
  return texts("header .badge, :scope > .figures > :nth-child(2) dd, .weak-backups a:first-child, .loss button");
}

await withTab(async (tab) => {
  await checkOpensWithin(tab, 2000, 300, true);
  const worst = [1, 0, 299, 298, 292, 279, 149, 285, 291, 278, 272, 146].map((it) => `System ${it}`);
  assert.deepEqual(await tab.run(cardOfSystem1), ["Broken", "Blocked", ...worst, "Show all 266"]);

  await checkOpensWithin(tab, 2000, 300, false);
  await checkOpensWithin(tab, 5000, 600, true);
});
