#!/usr/bin/env node
// Films the built page's replays in slow motion, and checks that the wall keeps its brightness.
import assert from "node:assert/strict";
import { withChromium } from "./chromium.mjs";
import { openStopped, toggleLoop } from "./clock.mjs";
import { dice } from "./dice.mjs";
import { resize, twoFrames } from "./screens.mjs";

// The light's own fold, and the colors of different chords, change it by up to a tenth on a phone.
const mostChange = 0.15;

const laptop = { width: 1280, height: 800, isTouch: false };
const phones = [[390, 844], [844, 390]].map(([width, height]) => ({ width, height, isTouch: true }));

// The light goes next door, as far as the camera can glide, or out of sight, in each direction.
// Each walk has three cuts of its own sizes, and the way back to its start is a fourth.
function drawLink(seed) {
  const below = dice(seed);
  const cuts = [1 + below(2), 3 + below(3), 6 + below(60)].map((size) => {
    const motif = ["PL", "LP", "PR", "RP", "LR", "RL"][below(6)];
    return motif.repeat(size).slice(0, size);
  });
  const lengths = cuts.map((flips) => `${"0".repeat(flips.length - 1)}1`).join("");
  return `${["C", "Ebm", "A"][below(3)]}-${cuts.join("")}-1${lengths}-${40 + below(161)}`;
}

// This runs in the page. It moves the animations and the clock on together, and stops them again.
async function advance(time) {
  for (const animation of document.getAnimations()) animation.currentTime += time;
  await wind(time);
  for (const animation of document.getAnimations()) animation.pause();
}

// This runs in the page. It leaves out the foot of the stage, where the subtitles come and go.
function boxOfWall() {
  const { x, y, width, height } = document.querySelector(".stage").getBoundingClientRect();
  return { x, y, width, height: 0.7 * height, scale: 1 };
}

// This runs in the page, which can decode a PNG. Brightness runs from 0 to 255.
async function brightnessOf(png) {
  const bytes = Uint8Array.from(atob(png), (letter) => letter.charCodeAt(0));
  const picture = await createImageBitmap(new Blob([bytes]));
  const pen = new OffscreenCanvas(picture.width, picture.height).getContext("2d");
  pen.drawImage(picture, 0, 0);
  const { data } = pen.getImageData(0, 0, picture.width, picture.height);
  const shares = [0.3, 0.59, 0.11, 0];
  return data.reduce((sum, value, i) => sum + value * shares[i % 4], 0) / (data.length / 4);
}

async function measure(tab) {
  const options = { clip: await tab.run(boxOfWall), optimizeForSpeed: true };
  return tab.run(brightnessOf, (await tab.send("Page.captureScreenshot", options)).data);
}

// Loops a link, with a picture as each beat begins and another a third of the way through it. The
// last is taken as the replay is stopped. It gives the chord of each beat.
async function film(tab, { link, screen, isWide, beats }) {
  await resize(tab, screen);
  await openStopped(tab, link);
  await tab.run(toggleLoop);
  if (isWide) await tab.run(() => give("w"));
  await tab.run(twoFrames);
  await tab.run(advance, 2000);
  const usual = await measure(tab);
  const check = async (time, when) => {
    await tab.run(advance, time);
    const seen = await measure(tab);
    const shot = `${link} at ${screen.width}x${screen.height}${isWide ? ", wide" : ""}`;
    const change = `${when}, the wall goes from ${usual.toFixed()} to ${seen.toFixed()}`;
    assert.ok(Math.abs(seen - usual) < mostChange * usual, `in ${shot}, ${change}`);
  };

  const beat = 60_000 / link.split("-")[3];
  const chords = [];
  await tab.run(() => give("Replay"));
  await tab.run(advance, 0);
  for (let i = 0; i < beats; i++) {
    await check(i === 0 ? 1 : (beat * 2) / 3, `as beat ${i + 1} begins`);
    await check(beat / 3, `during beat ${i + 1}`);
    chords.push(await tab.run(() => document.querySelector(".chord-name").textContent));
  }
  await tab.run(() => give("Stop"));
  await check(0, "at Stop");
  return chords;
}

await withChromium(async (inNewTab) => {
  for (const isWide of [false, true]) {
    for (const tempo of [200, 60]) {
      const beats = tempo / 10;
      const shot = { link: `C-RLRLRL-1000001-${tempo}`, screen: laptop, isWide, beats };
      const inTurn = Array.from({ length: beats }, (_, i) => ["C major", "E♭ major"][i % 2]);
      assert.deepEqual(await inNewTab((tab) => film(tab, shot)), inTurn);
    }
    for (const [i, screen] of [laptop, ...phones, ...phones].entries()) {
      const link = drawLink(2 * i + isWide);
      await inNewTab((tab) => film(tab, { link, screen, isWide, beats: 6 }));
    }
  }
});
console.log("The wall keeps its brightness through a replay.");
