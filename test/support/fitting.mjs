// What the three scripts that check the page's fit have in common.
import assert from "node:assert/strict";
import { withChromium } from "./chromium.mjs";
import { reduceMotion } from "./page.mjs";
import { resize } from "./screens.mjs";

// Runs each `search(tab)` in a new tab, and then fails with all the faults that they found.
export async function assertNoFaults(searches) {
  const faults = [];
  await withChromium(async (inNewTab) => {
    for (const search of searches) {
      await inNewTab(async (tab) => {
        await reduceMotion(tab);
        faults.push(...(await search(tab)));
      });
    }
  });
  assert.equal(faults.length, 0, faults.join("\n"));
}

// Gives the faults that the page has on these screens. On each one, `check(report, screen)` reports
// its own, and then all three singers have to be in full view.
export async function faultsOnScreens(tab, screens, situation, check) {
  const faults = [];
  for (const screen of screens) {
    const report = (fault) => faults.push(`at ${screen.name}, ${situation}, ${fault}`);
    await resize(tab, screen);
    await check(report, screen);
    if ((await tab.run(countClear, ".window.singing")) !== 3) report("a singer is hidden");
  }
  return faults;
}

// This runs in the page. It counts the things that are neither cut off nor covered.
export function countClear(selector) {
  const boxesOf = (it) => [...document.querySelectorAll(it)].map((e) => e.getBoundingClientRect());
  const [stage] = boxesOf(".stage");
  const covers = boxesOf(".subtitle, .notice, .stage-controls, .toast");
  const overlap = (a, b) =>
    a.left < b.right && b.left < a.right && a.top < b.bottom && b.top < a.bottom;
  const isOnStage = ({ left, right, top, bottom }) =>
    stage.left <= left && right <= stage.right && stage.top <= top && bottom <= stage.bottom;
  const isClear = (box) => isOnStage(box) && !covers.some((cover) => overlap(box, cover));
  return boxesOf(selector).filter(isClear).length;
}

// This runs in the page. It names each of these controls that a finger would miss in the middle or
// near an edge.
function buttonsOutOfReach(selector) {
  const spots = [[0.5, 0.5], [0.1, 0.5], [0.9, 0.5], [0.5, 0.1], [0.5, 0.9]];
  const isInReach = (button) => {
    const { x, y, width, height } = button.getBoundingClientRect();
    return spots.every(([across, down]) =>
      button.contains(document.elementFromPoint(x + across * width, y + down * height)),
    );
  };
  return [...document.querySelectorAll(selector)]
    .filter((button) => !isInReach(button))
    .map((button) => button.ariaLabel ?? button.textContent);
}

export async function checkReach(tab, report, selector) {
  const missed = await tab.run(buttonsOutOfReach, selector);
  if (missed.length > 0) report(`these can't be tapped: ${missed.join(", ")}`);
}

// The wide shot's bounds are proved to hold all that it promises, so nothing may cover them.
export async function checkWideShotBounds(tab, report) {
  const areClear = await tab.run(() => {
    const boxOf = (it) => document.querySelector(it).getBoundingClientRect();
    const { top, bottom } = boxOf(".facade");
    return boxOf(".stage-controls").bottom <= top && bottom <= boxOf(".notice, .subtitle").top;
  });
  if (!areClear) report("the controls or the subtitles cover the wide shot");
}
