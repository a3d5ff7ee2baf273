#!/usr/bin/env node
// Checks that the close view has the three singers in full view, on thirty-one sizes of screen and
// eight touch screens, and a namesake too on the large ones. It tries the light at each corner of
// the camera's slack. It also checks that a pile of messages hides no singer and no control on the
// wall, that the longest cut's subtitle hides no singer, and that a frame, its menu, the tempo,
// Loop and Save MIDI can be tapped.
import assert from "node:assert/strict";
import { assertNoFaults, checkReach, countClear, faultsOnScreens } from "./support/fitting.mjs";
import { openLink, play, replayToCut, twoPaints, withLongestCut } from "./support/page.mjs";
import { screens } from "./support/screens.mjs";

// The first P lights C major. The others go on past the end of a scene, so they also have the
// longest kind of notice, with a triangle of each kind at each corner.
const corners = ["p r", "r p", "p l", "l p"].map((motif) => `p ${`${motif} `.repeat(4)}`);
const walks = ["p", ...corners, ...corners.map((keys) => keys + keys[2])];

// Namesakes are three floors apart, and only a laptop's screen has room for that.
const hasRoomForNamesakes = ({ width, height }) => width >= 1200 && width >= 1.25 * height;

async function findFaultsOfWalk(tab, walk) {
  await play(tab, walk);
  return faultsOnScreens(tab, screens, `after ${walk.trim()}`, async (report, screen) => {
    if (hasRoomForNamesakes(screen) && (await tab.run(countClear, ".window.glowing")) === 0) {
      report("no namesake is in view");
    }
  });
}

// This runs in the page. It brings up a message of each kind, and stops their timers.
async function pileUpMessages() {
  window.setTimeout = () => 0;
  const messages = () => document.querySelectorAll(".toast").length;
  for (const step of ["#nonsense", "#C-LPLPRL", "Share"]) {
    const before = messages();
    if (step.startsWith("#")) location.hash = step;
    else await give(step);
    while (messages() === before) await new Promise(requestAnimationFrame);
  }
}

async function findFaultsOfMessages(tab, isScrolled) {
  await tab.run(pileUpMessages);
  const situation = `with messages up${isScrolled ? ", scrolled down" : ""}`;
  return faultsOnScreens(tab, screens, situation, async (report, screen) => {
    await tab.run((top) => scrollTo(0, top), isScrolled ? screen.height : 0);
    await checkReach(tab, report, ".stage button, .toast button");
  });
}

// The cut goes all round End credits, for the sake of its notice.
async function findFaultsOfCut(tab, start) {
  await openLink(tab, withLongestCut(`${start}${"RL".repeat(12)}`));
  await replayToCut(tab);
  const controls = ".tools button, .scoring :is(button, input, label), [aria-current=true]";
  const toggleMenu = () => tab.run(() => document.querySelector("[aria-current=true]").click());

  return faultsOnScreens(tab, screens, `after a cut from ${start}`, async (report) => {
    await tab.run(() => scrollTo(0, document.body.scrollHeight));
    await tab.run(twoPaints);
    await checkReach(tab, report, controls);
    await toggleMenu();
    await tab.run(twoPaints);
    await checkReach(tab, report, "[role=menuitemradio]:enabled");
    assert.equal(await tab.run(() => document.querySelectorAll("[role=menuitemradio]").length), 5);
    await toggleMenu();
    if (await tab.run(() => document.body.scrollWidth > innerWidth)) report("the page is too wide");
  });
}

await assertNoFaults([
  ...[false, true].map((isScrolled) => (tab) => findFaultsOfMessages(tab, isScrolled)),
  ...["Gbm-P", "Db-P"].map((start) => (tab) => findFaultsOfCut(tab, start)),
  ...walks.map((walk) => (tab) => findFaultsOfWalk(tab, walk)),
]);
console.log("The singers and the controls are in view on every screen.");
