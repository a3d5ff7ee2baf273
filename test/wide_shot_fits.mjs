#!/usr/bin/env node
// Checks what the built page's wide shot has in view, on screens of every shape.
import assert from "node:assert/strict";
import { withChromium } from "./support/chromium.mjs";
import { countClear, holdStill, replayLongestCut, resize, screens, twoFrames } from "./support/screens.mjs";

// On these the frame is at its flattest.
const shortScreens = screens.filter(({ height }) => height <= 600);

// From a major home and a minor one, these have the ways back that go furthest in each direction.
// End credits comes round to the same chord, and brings up the longest notice. But it has every
// chord, so the last walk marks time instead, and leaves its tallest way home fresh.
const farWalks = ["C", "Cm"].flatMap((home) => [
  { link: `${home}-RPRP${"RL".repeat(12)}`, notice: /End credits/, way: "PRPR", screens },
  { link: `${home}-RLRL${"RL".repeat(12)}`, notice: /End credits/, way: "LRLR", screens },
  { link: `${home}-PRLRP${"PP".repeat(12)}`, notice: /again/, way: "LPRPR", screens: shortScreens },
]);

// This runs in the page. It gives a selector for the namesakes of each singer.
function namesakes() {
  const noteOf = (it) => [...it.classList].find((name) => name.startsWith("note-"));
  return [...document.querySelectorAll(".window.singing")].map((it) => `.glowing.${noteOf(it)}`);
}

// This runs in the page. It gives a selector for each part of the way home.
function partsOfTheWayHome() {
  const signs = [...document.querySelectorAll(".waypoint")];
  const places = signs.map((it) => `[transform="${it.getAttribute("transform")}"]`);
  return [".way-home", ...places.map((at) => `.waypoint${at}`), `.home-mark${places.at(-1)}`];
}

// This runs in the page.
function lettersOfTheWayHome() {
  return [...document.querySelectorAll(".way small")].map((it) => it.textContent.trim()).join("");
}

// This runs in the page. The frame is proved to hold what any other walk needs.
function isFrameClear() {
  const boxOf = (it) => document.querySelector(it).getBoundingClientRect();
  const { top, bottom } = boxOf(".facade");
  return boxOf(".stage-controls").bottom <= top && bottom <= boxOf(".notice").top;
}

// This runs in the page. It says whether there are bricks and a triangle to tap in each corner.
function isStageFull() {
  const { left, right, top, bottom } = document.querySelector(".stage").getBoundingClientRect();
  const corners = [left + 1, right - 2].flatMap((x) => [[x, top + 1], [x, bottom - 2]]);
  return corners.every(([x, y]) => {
    const found = document.elementsFromPoint(x, y);
    const has = (part) => found.some((it) => it.matches(part));
    return has(".tile *") && has("[fill='url(#bricks)']");
  });
}

// The last flip is played by hand, for the sake of its long subtitle.
async function endByHand(tab, link) {
  await tab.run((code) => void (location.hash = code), link.slice(0, -1));
  await tab.run(twoFrames);
  await tab.run((key) => give(key), link.at(-1).toLowerCase());
}

const endByCut = (tab, link) => tab.run(replayLongestCut, link);

async function findFaults(tab, { link, notice, way, screens }, end) {
  await holdStill(tab);
  await tab.run(() => give("w"));
  await end(tab, link);
  assert.match(await tab.run(() => document.querySelector(".notice").textContent), notice);
  assert.equal(await tab.run(lettersOfTheWayHome), way);

  const faults = [];
  for (const screen of screens) {
    await resize(tab, screen);
    await tab.run(twoFrames);
    const report = (fault) => faults.push(`at ${screen.name}, wide on ${link}, ${end.name}, ${fault}`);
    if ((await tab.run(countClear, ".window.singing")) !== 3) report("a singer is hidden");
    for (const part of [...(await tab.run(namesakes)), ...(await tab.run(partsOfTheWayHome))]) {
      if ((await tab.run(countClear, part)) === 0) report(`no ${part} is in view`);
    }
    if (!(await tab.run(isFrameClear))) report("the controls or the subtitles reach the frame");
    if (!(await tab.run(isStageFull))) report("the wall doesn't fill the stage");
  }
  return faults;
}

await withChromium(async (inNewTab) => {
  const faults = [];
  for (const walk of farWalks) {
    for (const end of [endByHand, endByCut]) {
      faults.push(...(await inNewTab((tab) => findFaults(tab, walk, end))));
    }
  }
  assert.equal(faults.length, 0, faults.join("\n"));
});
console.log("The wide shot has the singers, their namesakes and the way home on every screen.");
