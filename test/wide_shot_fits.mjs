#!/usr/bin/env node
// Checks that the wide shot has the singers, a namesake of each and the whole way home in full
// view, and that the wall fills the stage. It tries every screen with far-reaching ways home, the
// longest notice and the longest cut, and the short screens with the tallest way too. It leaves
// the link's message up.
import assert from "node:assert/strict";
import {
  assertNoFaults, checkWideShotBounds, countClear, faultsOnScreens,
} from "./support/fitting.mjs";
import { play, replayToCut, twoPaints, withLongestCut } from "./support/page.mjs";
import { screens } from "./support/screens.mjs";

// On these the wide shot is at its flattest.
const shortScreens = screens.filter(({ height }) => height <= 600);

// From a major home and a minor one, these have the ways back that go furthest in each direction.
// End credits comes round to the same chord, and brings up the longest notice. But it has every
// chord, so the last walk marks time instead, and leaves its tallest way home fresh.
const farWalks = ["C", "Cm"].flatMap((home) => [
  { link: `${home}-RPRP${"RL".repeat(12)}`, notice: /End credits/, way: "PRPR", screens },
  { link: `${home}-RLRL${"RL".repeat(12)}`, notice: /End credits/, way: "LRLR", screens },
  { link: `${home}-PRLRP${"PP".repeat(12)}`, notice: /again/, way: "LPRPR", screens: shortScreens },
]);

// This runs in the page. It gives a selector for the namesakes of each singer.
function namesakes() {
  const noteOf = (it) => [...it.classList].find((name) => name.startsWith("note-"));
  return [...document.querySelectorAll(".window.singing")].map((it) => `.glowing.${noteOf(it)}`);
}

// This runs in the page. It gives a selector for each part of the way home.
function partsOfTheWayHome() {
  const signs = [...document.querySelectorAll(".waypoint")];
  const places = signs.map((it) => `[transform="${it.getAttribute("transform")}"]`);
  return [".way-home", ...places.map((at) => `.waypoint${at}`), `.home-mark${places.at(-1)}`];
}

// This runs in the page.
function lettersOfTheWayHome() {
  return [...document.querySelectorAll(".way small")].map((it) => it.textContent.trim()).join("");
}

// This runs in the page. It says whether there are bricks and a triangle to tap in each corner.
function isStageFull() {
  const { left, right, top, bottom } = document.querySelector(".stage").getBoundingClientRect();
  const corners = [left + 1, right - 2].flatMap((x) => [[x, top + 1], [x, bottom - 2]]);
  return corners.every(([x, y]) => {
    const found = document.elementsFromPoint(x, y);
    const has = (part) => found.some((it) => it.matches(part));
    return has(".tile *") && has("[fill='url(#bricks)']");
  });
}

const visit = (tab, link) => tab.run((code) => void (location.hash = code), link);

// The last flip is played by hand, for the sake of its long subtitle.
async function endByHand(tab, link) {
  await visit(tab, link.slice(0, -1));
  await tab.run(twoPaints);
  await play(tab, link.at(-1).toLowerCase());
}

async function endByCut(tab, link) {
  await visit(tab, withLongestCut(link));
  await replayToCut(tab);
}

async function findFaults(tab, { link, notice, way, screens }, end) {
  await play(tab, "w");
  await end(tab, link);
  assert.match(await tab.run(() => document.querySelector(".notice").textContent), notice);
  assert.equal(await tab.run(lettersOfTheWayHome), way);

  return faultsOnScreens(tab, screens, `wide on ${link}, ${end.name}`, async (report) => {
    await tab.run(twoPaints);
    for (const part of [...(await tab.run(namesakes)), ...(await tab.run(partsOfTheWayHome))]) {
      if ((await tab.run(countClear, part)) === 0) report(`no ${part} is in view`);
    }
    await checkWideShotBounds(tab, report);
    if (!(await tab.run(isStageFull))) report("the wall doesn't fill the stage");
  });
}

await assertNoFaults(
  [endByHand, endByCut].flatMap((end) => farWalks.map((it) => (tab) => findFaults(tab, it, end))),
);
console.log("The wide shot has the singers, their namesakes and the way home on every screen.");
