#!/usr/bin/env node
// Checks that the lights and lines can be seen, in the pixels of pictures of the page: the glow of
// all twelve notes, the trail, the way home and the ring on a return. It also checks that namesakes
// keep in step among the lamps that come and go before a chord is lit.
// A window is known by its nameplate, and not by the class that's meant to light it.
import assert from "node:assert/strict";
import { withChromium } from "./support/chromium.mjs";
import { play } from "./support/page.mjs";

// Keys to press, and the notes that should then be lit. Together they have all twelve.
const chords = [
  ["p", "C E G"],
  ["l r l r", "D F♯/G♭ A"],
  ["p l", "A♯/B♭ D F"],
  ["p r", "C♯/D♭ F G♯/A♭"],
  ["l r p", "G♯/A♭ B D♯/E♭"],
];

// Brightness runs from 0 to 255. Glass is about 34 when it's dark, and 80 to 120 when it's lit.
const brightestDarkGlass = 45;
const dimmestLitGlass = 70;

// Bricks are about 34 by a dark window, 60 by a glowing one, and 90 or more by a singer.
const dimmestHalo = 45;
const dimmestSingersHalo = 78;

// This runs in the page. A chord's namesakes are near the edge of the view, so it widens that.
function stepBack() {
  document.querySelector(".facade").setAttribute("viewBox", "-950 -650 1900 1500");
}

// This runs in the page. It ends each fade, and holds still whatever would go on moving.
function settle() {
  for (const animation of document.getAnimations()) {
    if (animation.effect.getTiming().iterations === Infinity) animation.pause();
    else animation.finish();
  }
}

// This runs in the page, which can decode a PNG. It defines `colorIn`, the average color of a box.
async function develop(png) {
  const bytes = Uint8Array.from(atob(png), (letter) => letter.charCodeAt(0));
  const picture = await createImageBitmap(new Blob([bytes]));
  const pen = new OffscreenCanvas(picture.width, picture.height).getContext("2d");
  pen.drawImage(picture, 0, 0);
  window.colorIn = ({ x, y, width = 1, height = 1 }) => {
    const { data } = pen.getImageData(x, y, width, height);
    const sums = [0, 0, 0, 0];
    data.forEach((value, i) => (sums[i % 4] += value));
    return sums.slice(0, 3).map((sum) => sum / (data.length / 4));
  };
}

async function photograph(tab, inputs) {
  await play(tab, inputs);
  await tab.run(settle);
  await tab.run(develop, (await tab.send("Page.captureScreenshot")).data);
}

// This runs in the page. It leaves out the edges of the wall, which fade into the dark.
function readWindows() {
  const stage = document.querySelector(".stage").getBoundingClientRect();
  const foot = document.querySelector(".subtitles").getBoundingClientRect().top;
  return [...document.querySelectorAll(".window")].flatMap((it) => {
    const box = it.querySelector(".glass").getBoundingClientRect();
    if (box.left < 50 || box.right > stage.right - 50) return [];
    if (box.top < 60 || box.bottom > foot) return [];
    return {
      name: it.textContent,
      at: it.dataset.at,
      hasSinger: it.querySelector(".singer") !== null,
      glass: colorIn(box),
      bricks: colorIn({ x: box.right + 3, y: box.y + 10, width: 4, height: 12 }),
    };
  });
}

// This runs in the page. It gives the colors at a hundred points along a shape's line.
function readLine(selector) {
  const shape = document.querySelector(selector);
  return Array.from({ length: 100 }, (_, i) => {
    const point = shape.getPointAtLength((shape.getTotalLength() * i) / 100);
    return colorIn(point.matrixTransform(shape.getScreenCTM()));
  });
}

const brightness = ([red, green, blue]) => 0.3 * red + 0.59 * green + 0.11 * blue;

// How many degrees apart two colors are on the color wheel.
function hueGap(a, b) {
  const hue = ([red, green, blue]) => Math.atan2(3 ** 0.5 * (green - blue), 2 * red - green - blue);
  return (Math.acos(Math.cos(hue(a) - hue(b))) * 180) / Math.PI;
}

function checkLights(windows, names) {
  const dark = windows.filter((it) => !names.includes(it.name));
  assert.ok(dark.length > 10, "too few dark windows are in view");
  for (const { name, at, glass } of dark) {
    assert.ok(brightness(glass) < brightestDarkGlass, `${name} at ${at} is lit with ${names}`);
  }

  for (const name of names) {
    const namesakes = windows.filter((it) => it.name === name);
    assert.ok(namesakes.length > 1, `no two windows of ${name} are in view`);
    for (const { at, glass, bricks } of namesakes) {
      assert.ok(brightness(glass) > dimmestLitGlass, `${name} at ${at} doesn't glow`);
      assert.ok(brightness(bricks) > dimmestHalo, `${name} at ${at} doesn't light its bricks`);
      assert.ok(hueGap(glass, namesakes[0].glass) < 12, `${name} at ${at} is another color`);
    }
  }
}

async function checkChords(tab) {
  await tab.run(stepBack);
  for (const [keys, notes] of chords) {
    await photograph(tab, keys);
    const windows = await tab.run(readWindows);
    checkLights(windows, notes.split(" "));
    const standingOut = windows.filter((it) => brightness(it.bricks) > dimmestSingersHalo);
    assert.deepEqual(standingOut, windows.filter((it) => it.hasSinger), "the singers stand out");
    assert.equal(standingOut.length, 3);
  }
}

// Four columns of three floors have every note once.
async function checkKnocks(tab) {
  await tab.run(stepBack);
  // The page's timers never ring, so a knock's glow waits for the slowest camera.
  await tab.run(() => void (window.setTimeout = () => 0));
  const knocked = new Set();
  for (let i = 0; i < 12; i++) {
    const at = `${(i % 4) - 1},${Math.floor(i / 4) - 1}`;
    await photograph(tab, at);
    const windows = await tab.run(readWindows);
    const { name } = windows.find((it) => it.at === at);
    checkLights(windows, [name]);
    knocked.add(name);
  }
  assert.equal(knocked.size, 12);
}

// The help promises a gold line, a green dashed line and a pink ring. Signs hide part of each.
async function checkTrail(tab) {
  await photograph(tab, "p l r p p l");
  for (const [selector, color] of [
    [".walked", [255, 213, 138]],
    [".way-home", [143, 232, 214]],
    [".station.again .sign", [255, 166, 201]],
  ]) {
    const seen = await tab.run(readLine, selector);
    const percent = seen.filter((it) => brightness(it) > 150 && hueGap(it, color) < 12).length;
    assert.ok(percent > 15, `only ${percent}% of ${selector} has its color`);
  }
}

// This runs in the page. It winds the lamps on by a second, and says how bright each one is.
function windLamps() {
  for (const animation of document.getAnimations()) animation.currentTime += 1000;
  return [...document.querySelectorAll(".window")].map((it) => ({
    name: it.textContent,
    opacity: Number(getComputedStyle(it.querySelector(".passing-lamp")).opacity),
  }));
}

// A new walk moves the camera, so some of these windows are newly drawn and some aren't.
// The wide shot draws more of them, some time after the lamps have begun.
async function checkIdleLamps(tab, laterKeys = []) {
  await photograph(tab, "p l r l r n");
  await tab.run(windLamps);
  for (const key of laterKeys) await photograph(tab, key);
  const everLit = new Set();
  for (let second = 0; second < 24; second++) {
    const lamps = await tab.run(windLamps);
    for (const { name, opacity } of lamps) {
      const namesake = lamps.find((it) => it.name === name);
      assert.ok(Math.abs(opacity - namesake.opacity) < 0.01, `the ${name} lamps are out of step`);
      if (opacity > 0.5) everLit.add(name);
    }
  }
  assert.equal(everLit.size, 12);
}

await withChromium(async (inNewTab) => {
  for (const check of [checkChords, checkKnocks, checkTrail, checkIdleLamps]) await inNewTab(check);
  await inNewTab((tab) => checkIdleLamps(tab, ["w"]));
});
console.log("Namesakes glow together, and the trail shows.");
