#!/usr/bin/env node
// Checks that the built page fits windows that aren't the shape of any screen.
import assert from "node:assert/strict";
import { withChromium } from "./support/chromium.mjs";
import { dice } from "./support/dice.mjs";
import {
  buttonsOutOfReach, countClear, holdStill, parse, replayLongestCut, resize, twoFrames,
} from "./support/screens.mjs";

// For a closer search, give a larger number after the script's name.
const drawsPerWalk = Number(process.argv[2] ?? 16);

const smallWindows = parse("560x520 520x500 620x560 400x500 320x500 320x568", false);

const hasToFit = (width, height) =>
  width >= 320 && (width >= 640 || height >= 500) && width <= 3 * height;

// The most extreme of the windows that have to fit.
const extremes = "320x500 639x500 640x214 640x499 1077x359 1500x500 320x2000 800x2400";

// A layout changes at a whole number of rems, so half of the lengths are at one or just under it.
function drawWindows(seed) {
  const below = dice(seed);
  const drawLength = (least) => {
    const length = least + below([200, 500, 1000, 2000][below(4)]);
    return below(2) ? length : length - (length % 16) - below(2);
  };
  const windows = parse(extremes, seed % 2 === 0);
  for (const count = windows.length + drawsPerWalk; windows.length < count; ) {
    const [width, height] = [drawLength(below(2) ? 320 : 640), drawLength(below(2) ? 214 : 480)];
    if (hasToFit(width, height)) windows.push(...parse(`${width}x${height}`, below(2) === 0));
  }
  return windows;
}

// This runs in the page. It names each control that a finger misses even after scrolling to it.
function controlsOutOfReach() {
  const controls = [...document.querySelectorAll(":is(.panel, .reel) :is(button, input)")];
  const missed = controls.filter((control) => {
    if (control.disabled || control.tabIndex < 0) return false;
    control.scrollIntoView({ block: "nearest", behavior: "instant" });
    const { x, y, width, height } = control.getBoundingClientRect();
    const isAt = (across) => control.contains(document.elementFromPoint(across, y + height / 2));
    return !isAt(x + 0.2 * width) || !isAt(x + 0.8 * width);
  });
  scrollTo({ top: 0, behavior: "instant" });
  return missed.map((control) => control.ariaLabel ?? control.textContent);
}

// This runs in the page. The frame is proved to hold all that the wide shot promises.
function isFrameClear() {
  const boxOf = (it) => document.querySelector(it).getBoundingClientRect();
  const { top, bottom } = boxOf(".facade");
  const words = boxOf(".notice, .subtitle");
  return boxOf(".stage-controls").bottom <= top && bottom <= words.top;
}

// This runs in the page.
function isStageInView() {
  const { clientWidth, clientHeight, scrollWidth } = document.documentElement;
  const { bottom } = document.querySelector(".stage").getBoundingClientRect();
  const words = document.querySelector(".subtitle").getBoundingClientRect();
  return scrollWidth <= clientWidth && bottom <= clientHeight && words.bottom <= bottom;
}

// This runs in the page.
async function openLink(code) {
  location.hash = code;
  while (!document.querySelector(".toast")) await new Promise(requestAnimationFrame);
  document.querySelector(".toast [aria-label=Dismiss]").click();
}

// This runs in the page. It says whether the way home keeps within the padding of its box.
function isWayInsideBox() {
  const { left, right } = document.querySelector(".homeward header").getBoundingClientRect();
  const parts = [...document.querySelectorAll(".homeward :is(span, small, button, h2, p)")];
  return parts.every((it) => {
    const box = it.getBoundingClientRect();
    return left - 1 <= box.left && box.right <= right + 1 && it.scrollWidth <= Math.ceil(box.width);
  });
}

async function findFaults(tab, name, windows) {
  const faults = [];
  for (const view of ["close", "wide"]) {
    for (const size of windows) {
      await resize(tab, size);
      await tab.run(twoFrames);
      const report = (fault) => faults.push(`at ${size.name}, ${view} on ${name}, ${fault}`);
      const missed = await tab.run(buttonsOutOfReach, ".stage button");
      if (view === "close") missed.push(...(await tab.run(controlsOutOfReach)));
      if (missed.length > 0) report(`these can't be tapped: ${missed.join(", ")}`);
      if ((await tab.run(countClear, ".window.singing")) !== 3) report("a singer is hidden");
      if (!(await tab.run(isWayInsideBox))) report("the way home runs out of its box");
      if (!(await tab.run(isStageInView))) report("the stage or its subtitle is cut off");
      if (view === "wide" && !(await tab.run(isFrameClear))) report("the frame is covered");
    }
    await tab.run(() => give("w"));
  }
  return faults;
}

async function findFaultsOfLink(tab, link) {
  await holdStill(tab);
  await tab.run(openLink, link);
  return findFaults(tab, link, smallWindows);
}

// The cuts have the longest subtitle and notice. The next two leave the light at the top and the
// bottom of the camera's slack, with a notice, and the last has the widest way home.
const crowdedWalks = {
  "a cut to a major chord": (tab) => tab.run(replayLongestCut, `Gbm-P${"RL".repeat(12)}`),
  "a cut to a minor chord": (tab) => tab.run(replayLongestCut, `Db-P${"RL".repeat(12)}`),
  "a walk up": (tab) => playByHand(tab, "C", "lplplplp"),
  "a walk down": (tab) => playByHand(tab, "Cm", "rprprprp"),
  "a walk that's far from home": (tab) => playByHand(tab, "Abm-PLRL", "r"),
};

async function playByHand(tab, link, keys) {
  await tab.run(openLink, link);
  for (const key of keys) await tab.run((it) => give(it), key);
}

async function findFaultsOfWalk(tab, name, seed) {
  await holdStill(tab);
  await crowdedWalks[name](tab);
  await tab.run(() => document.querySelector(".toast [aria-label=Dismiss]")?.click());
  return findFaults(tab, name, drawWindows(seed));
}

await withChromium(async (inNewTab) => {
  const faults = [];
  for (const [seed, name] of Object.keys(crowdedWalks).entries()) {
    faults.push(...(await inNewTab((tab) => findFaultsOfWalk(tab, name, seed))));
  }
  for (const link of ["C-PRLRP", "Cm-PRLRP", "Abm-PLRLR"]) {
    faults.push(...(await inNewTab((tab) => findFaultsOfLink(tab, link))));
  }
  assert.equal(faults.length, 0, faults.join("\n"));
});
console.log("The controls, the singers and the way home are in view in every window.");
