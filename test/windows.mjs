#!/usr/bin/env node
// Checks that the built page fits windows that aren't the shape of any screen.
import assert from "node:assert/strict";
import { withChromium } from "./chromium.mjs";
import { buttonsOutOfReach, countClear, holdStill, parse, resize, twoFrames } from "./screens.mjs";

const smallWindows = parse("560x520 520x500 620x560 400x500 320x500 320x568", false);

// This runs in the page.
async function openLink(code) {
  location.hash = code;
  while (!document.querySelector(".toast")) await new Promise(requestAnimationFrame);
}

// This runs in the page. It says whether the way home keeps within the padding of its box.
function isWayInsideBox() {
  const { left, right } = document.querySelector(".homeward header").getBoundingClientRect();
  const parts = [...document.querySelectorAll(".homeward :is(span, small, button, h2, p)")];
  return parts.every((it) => {
    const box = it.getBoundingClientRect();
    return left - 1 <= box.left && box.right <= right + 1 && it.scrollWidth <= Math.ceil(box.width);
  });
}

async function findFaults(tab, name, windows) {
  const faults = [];
  for (const view of ["close", "wide"]) {
    for (const size of windows) {
      await resize(tab, size);
      await tab.run(twoFrames);
      const report = (fault) => faults.push(`at ${size.name}, ${view} on ${name}, ${fault}`);
      const missed = await tab.run(buttonsOutOfReach, ".stage button");
      if (missed.length > 0) report(`these can't be tapped: ${missed.join(", ")}`);
      if ((await tab.run(countClear, ".window.singing")) !== 3) report("a singer is hidden");
      if (!(await tab.run(isWayInsideBox))) report("the way home runs out of its box");
    }
    await tab.run(() => give("w"));
  }
  return faults;
}

async function findFaultsOfLink(tab, link) {
  await holdStill(tab);
  await tab.run(openLink, link);
  return findFaults(tab, link, smallWindows);
}

await withChromium(async (inNewTab) => {
  const faults = [];
  for (const link of ["C-PRLRP", "Cm-PRLRP", "Abm-PLRLR"]) {
    faults.push(...(await inNewTab((tab) => findFaultsOfLink(tab, link))));
  }
  assert.equal(faults.length, 0, faults.join("\n"));
});
console.log("The controls, the singers and the way home are in view in every window.");
