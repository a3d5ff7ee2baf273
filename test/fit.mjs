#!/usr/bin/env node
// Walks the built page's light to each corner of the camera's slack, and checks what's in view
// there on screens of every shape.
import assert from "node:assert/strict";
import { withChromium } from "./chromium.mjs";

// Phones and tablets both ways up, windows on half a screen, laptops and monitors.
const screens = `320x568 390x700 640x360 667x375 740x360 844x390 600x900 768x1024 834x1194
  1024x1366 1080x1800 800x600 900x660 1024x700 960x1000 1200x590 1200x680 1280x630 1280x720
  1280x800 1366x650 1366x768 1440x790 1600x1200 1920x940 2560x1300 3440x1300`
  .split(/\s+/)
  .map((screen) => screen.split("x").map(Number));

// The first P lights C major. The others go on past the end of a scene, so they also have the
// longest kind of notice, with a triangle of each kind at each corner.
const corners = ["p r", "r p", "p l", "l p"].map((motif) => `p ${`${motif} `.repeat(4)}`);
const walks = ["p", ...corners, ...corners.map((keys) => keys + keys[2])];

// This runs in the page. It counts the windows that are neither cut off nor covered.
function countClear(selector) {
  const boxesOf = (it) => [...document.querySelectorAll(it)].map((e) => e.getBoundingClientRect());
  const [stage] = boxesOf(".stage");
  const covers = boxesOf(".subtitle, .notice, .stage-controls");
  const overlap = (a, b) =>
    a.left < b.right && b.left < a.right && a.top < b.bottom && b.top < a.bottom;
  const isOnStage = ({ left, right, top, bottom }) =>
    stage.left <= left && right <= stage.right && stage.top <= top && bottom <= stage.bottom;
  const isClear = (box) => isOnStage(box) && !covers.some((cover) => overlap(box, cover));
  return boxesOf(selector).filter(isClear).length;
}

// Namesakes are three floors apart, and only a laptop's screen has room for that.
const hasRoomForNamesakes = (width, height) => width >= 1200 && width >= 1.25 * height;

async function findFaults(tab, walk) {
  const stillness = { name: "prefers-reduced-motion", value: "reduce" };
  await tab.send("Emulation.setEmulatedMedia", { features: [stillness] });
  for (const key of walk.trim().split(" ")) await tab.run((it) => give(it), key);

  const faults = [];
  for (const [width, height] of screens) {
    const screen = { width, height, deviceScaleFactor: 1, mobile: false };
    await tab.send("Emulation.setDeviceMetricsOverride", screen);
    const report = (fault) => faults.push(`at ${width}x${height}, after ${walk.trim()}, ${fault}`);
    if ((await tab.run(countClear, ".window.singing")) !== 3) report("a singer is hidden");
    if (hasRoomForNamesakes(width, height) && (await tab.run(countClear, ".window.glowing")) === 0) {
      report("no namesake is in view");
    }
  }
  return faults;
}

await withChromium(async (inNewTab) => {
  const faults = [];
  for (const walk of walks) faults.push(...(await inNewTab((tab) => findFaults(tab, walk))));
  assert.equal(faults.length, 0, faults.join("\n"));
});
console.log("The singers are in view on every screen, and so is a namesake on a large one.");
