#!/usr/bin/env node
// Checks what's in view on screens of every shape: with the built page's light at each corner of
// the camera's slack, with its messages piled up, and after a replay's longest cut.
import assert from "node:assert/strict";
import { withChromium } from "./support/chromium.mjs";
import {
  buttonsOutOfReach, countClear, holdStill, replayLongestCut, resize, screens, twoFrames,
} from "./support/screens.mjs";

// The first P lights C major. The others go on past the end of a scene, so they also have the
// longest kind of notice, with a triangle of each kind at each corner.
const corners = ["p r", "r p", "p l", "l p"].map((motif) => `p ${`${motif} `.repeat(4)}`);
const walks = ["p", ...corners, ...corners.map((keys) => keys + keys[2])];

// Namesakes are three floors apart, and only a laptop's screen has room for that.
const hasRoomForNamesakes = ({ width, height }) => width >= 1200 && width >= 1.25 * height;

async function findFaults(tab, walk) {
  await holdStill(tab);
  for (const key of walk.trim().split(" ")) await tab.run((it) => give(it), key);

  const faults = [];
  for (const screen of screens) {
    await resize(tab, screen);
    const report = (fault) => faults.push(`at ${screen.name}, after ${walk.trim()}, ${fault}`);
    if ((await tab.run(countClear, ".window.singing")) !== 3) report("a singer is hidden");
    if (hasRoomForNamesakes(screen) && (await tab.run(countClear, ".window.glowing")) === 0) {
      report("no namesake is in view");
    }
  }
  return faults;
}

// This runs in the page. It brings up a message of each kind, and stops their timers.
async function pileUpMessages() {
  window.setTimeout = () => 0;
  const messages = () => document.querySelectorAll(".toast").length;
  for (const step of ["#nonsense", "#C-LPLPRL", "Share"]) {
    const before = messages();
    if (step.startsWith("#")) location.hash = step;
    else await give(step);
    while (messages() === before) await new Promise(requestAnimationFrame);
  }
}

async function findFaultsOfMessages(tab) {
  await holdStill(tab);
  await tab.run(pileUpMessages);

  const faults = [];
  for (const screen of screens) {
    await resize(tab, screen);
    const report = (fault) => faults.push(`at ${screen.name}, with messages up, ${fault}`);
    for (const scroll of [screen.height, 0]) {
      await tab.run((top) => scrollTo(0, top), scroll);
      const missed = await tab.run(buttonsOutOfReach, ".stage button, .toast button");
      if (missed.length > 0) report(`these can't be tapped: ${missed.join(", ")}`);
      if ((await tab.run(countClear, ".window.singing")) !== 3) report("a singer is hidden");
    }
  }
  return faults;
}

// The cut goes all round End credits, for the sake of its notice.
async function findFaultsOfCutting(tab, start) {
  await holdStill(tab);
  await tab.run(replayLongestCut, `${start}${"RL".repeat(12)}`);
  await tab.run(() => document.querySelector(".toast [aria-label=Dismiss]").click());

  const faults = [];
  for (const screen of screens) {
    await resize(tab, screen);
    const report = (fault) => faults.push(`at ${screen.name}, after a cut from ${start}, ${fault}`);
    const check = async (selector) => {
      await tab.run(twoFrames);
      const missed = await tab.run(buttonsOutOfReach, selector);
      if (missed.length > 0) report(`these can't be tapped: ${missed.join(", ")}`);
    };
    const toggleMenu = () => tab.run(() => document.querySelector("[aria-current=true]").click());

    await tab.run(() => scrollTo(0, document.body.scrollHeight));
    await check(".tools button, .scoring :is(button, input, label), [aria-current=true]");
    await toggleMenu();
    await check("[role=menuitemradio]:enabled");
    assert.equal(await tab.run(() => document.querySelectorAll("[role=menuitemradio]").length), 5);
    await toggleMenu();
    if ((await tab.run(countClear, ".window.singing")) !== 3) report("a singer is hidden");
    if (await tab.run(() => document.body.scrollWidth > innerWidth)) report("the page is too wide");
  }
  return faults;
}

await withChromium(async (inNewTab) => {
  const faults = await inNewTab(findFaultsOfMessages);
  for (const start of ["Gbm-P", "Db-P"]) {
    faults.push(...(await inNewTab((tab) => findFaultsOfCutting(tab, start))));
  }
  for (const walk of walks) faults.push(...(await inNewTab((tab) => findFaults(tab, walk))));
  assert.equal(faults.length, 0, faults.join("\n"));
});
console.log("The singers and the controls are in view on every screen.");
