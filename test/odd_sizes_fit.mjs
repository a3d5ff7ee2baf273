#!/usr/bin/env node
// Checks that the page fits a browser window that isn't the shape of any screen. It tries the most
// extreme sizes that have to fit, and others at random, in both views and with the longest
// subtitles. The controls and the singers have to be in full view, and the way home inside its box.
import { dice } from "./support/dice.mjs";
import {
  assertNoFaults, checkReach, checkWideShotBounds, faultsOnScreens,
} from "./support/fitting.mjs";
import { openLink, play, replayToCut, twoPaints, withLongestCut } from "./support/page.mjs";
import { screensOf } from "./support/screens.mjs";

// For a closer search, give a larger number after the script's name.
const drawsPerWalk = Number(process.argv[2] ?? 16);

const smallSizes = screensOf("560x520 520x500 620x560 400x500 320x500 320x568", false);

const hasToFit = (width, height) =>
  width >= 320 && (width >= 640 || height >= 500) && width <= 3 * height;

// The most extreme of the sizes that have to fit.
const extremes = "320x500 639x500 640x214 640x499 1077x359 1500x500 320x2000 800x2400";

// A layout changes at a whole number of rems, so half of the lengths are at one or just under it.
function drawSizes(seed) {
  const below = dice(seed);
  const drawLength = (least) => {
    const length = least + below([200, 500, 1000, 2000][below(4)]);
    return below(2) ? length : length - (length % 16) - below(2);
  };
  const sizes = screensOf(extremes, seed % 2 === 0);
  for (const count = sizes.length + drawsPerWalk; sizes.length < count; ) {
    const [width, height] = [drawLength(below(2) ? 320 : 640), drawLength(below(2) ? 214 : 480)];
    if (hasToFit(width, height)) sizes.push(...screensOf(`${width}x${height}`, below(2) === 0));
  }
  return sizes;
}

// This runs in the page. It names each control that a finger misses even after scrolling to it.
function controlsOutOfReach() {
  const controls = [...document.querySelectorAll(":is(.panel, .reel) :is(button, input)")];
  const missed = controls.filter((control) => {
    if (control.disabled || control.tabIndex < 0) return false;
    control.scrollIntoView({ block: "nearest", behavior: "instant" });
    const { x, y, width, height } = control.getBoundingClientRect();
    const isAt = (across) => control.contains(document.elementFromPoint(across, y + height / 2));
    return !isAt(x + 0.2 * width) || !isAt(x + 0.8 * width);
  });
  scrollTo({ top: 0, behavior: "instant" });
  return missed.map((control) => control.ariaLabel ?? control.textContent);
}

async function checkReachByScrolling(tab, report) {
  const missed = await tab.run(controlsOutOfReach);
  if (missed.length > 0) report(`these can't be scrolled to and tapped: ${missed.join(", ")}`);
}

// This runs in the page.
function isStageInView() {
  const { clientWidth, clientHeight, scrollWidth } = document.documentElement;
  const { bottom } = document.querySelector(".stage").getBoundingClientRect();
  const words = document.querySelector(".subtitle").getBoundingClientRect();
  return scrollWidth <= clientWidth && bottom <= clientHeight && words.bottom <= bottom;
}

// This runs in the page. It says whether the way home keeps within the padding of its box.
function isWayInsideBox() {
  const { left, right } = document.querySelector(".homeward header").getBoundingClientRect();
  const parts = [...document.querySelectorAll(".homeward :is(span, small, button, h2, p)")];
  return parts.every((it) => {
    const box = it.getBoundingClientRect();
    return left - 1 <= box.left && box.right <= right + 1 && it.scrollWidth <= Math.ceil(box.width);
  });
}

async function findFaultsInBothViews(tab, name, sizes) {
  const findFaults = (view, checkView) =>
    faultsOnScreens(tab, sizes, `${view} on ${name}`, async (report) => {
      await tab.run(twoPaints);
      await checkReach(tab, report, ".stage button");
      await checkView(tab, report);
      if (!(await tab.run(isWayInsideBox))) report("the way home runs out of its box");
      if (!(await tab.run(isStageInView))) report("the stage or its subtitle is cut off");
    });

  const inCloseView = await findFaults("close", checkReachByScrolling);
  await play(tab, "w");
  return [...inCloseView, ...(await findFaults("wide", checkWideShotBounds))];
}

// The cuts have the longest subtitle and notice. The next two leave the light at the top and the
// bottom of the camera's slack, with a notice, and the last has the widest way home.
const crowdedWalks = [
  { name: "a cut to a major chord", link: withLongestCut(`Gbm-P${"RL".repeat(12)}`) },
  { name: "a cut to a minor chord", link: withLongestCut(`Db-P${"RL".repeat(12)}`) },
  { name: "a walk up", link: "C", keys: "l p l p l p l p" },
  { name: "a walk down", link: "Cm", keys: "r p r p r p r p" },
  { name: "a walk that's far from home", link: "Abm-PLRL", keys: "r" },
];

async function findFaultsOfWalk(tab, { name, link, keys }, seed) {
  await openLink(tab, link);
  await (keys ? play(tab, keys) : replayToCut(tab));
  return findFaultsInBothViews(tab, name, drawSizes(seed));
}

async function findFaultsOfLink(tab, link) {
  await openLink(tab, link);
  return findFaultsInBothViews(tab, link, smallSizes);
}

await assertNoFaults([
  ...crowdedWalks.map((walk, seed) => (tab) => findFaultsOfWalk(tab, walk, seed)),
  ...["C-PRLRP", "Cm-PRLRP", "Abm-PLRLR"].map((link) => (tab) => findFaultsOfLink(tab, link)),
]);
console.log("The controls, the singers and the way home are in view at every size.");
