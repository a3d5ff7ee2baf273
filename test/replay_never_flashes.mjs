#!/usr/bin/env node
// Checks that no replay makes the wall flash. It films loops with jumps of every size in slow
// motion, in both views, and the wall's brightness has to stay within 15% of what it was before.
import assert from "node:assert/strict";
import { withChromium } from "./support/chromium.mjs";
import { openStopped } from "./support/clock.mjs";
import { dice } from "./support/dice.mjs";
import { play, toggleLoop, twoPaints } from "./support/page.mjs";
import { laptop, phone, resize, sidewaysPhone } from "./support/screens.mjs";

// The light's own fold, and the colors of different chords, change it by up to a tenth on a phone.
const mostChange = 0.15;

// Coarse pictures are much quicker to take.
const grain = 0.25;

// The light goes next door, as far as the camera can glide, or out of sight, in each direction.
// Each walk has three cuts of its own sizes, and the way back to its start is a fourth.
function drawLink(seed) {
  const below = dice(seed);
  const cuts = [1 + below(2), 3 + below(3), 6 + below(60)].map((size) => {
    const motif = ["PL", "LP", "PR", "RP", "LR", "RL"][below(6)];
    return motif.repeat(size).slice(0, size);
  });
  const lengths = cuts.map((flips) => `${"0".repeat(flips.length - 1)}1`).join("");
  return `${["C", "Ebm", "A"][below(3)]}-${cuts.join("")}-1${lengths}-${40 + below(161)}`;
}

// This runs in the page. It moves the animations and the clock on together, and stops them again.
async function advance(time) {
  for (const animation of document.getAnimations()) animation.currentTime += time;
  await wind(time);
  for (const animation of document.getAnimations()) animation.pause();
}

// This runs in the page, which can decode a picture. Brightness runs from 0 to 255. It leaves out
// the foot of the stage, where the subtitles come and go.
async function brightnessOfWall(jpeg) {
  const bytes = Uint8Array.from(atob(jpeg), (letter) => letter.charCodeAt(0));
  const { x, y, width, height } = document.querySelector(".stage").getBoundingClientRect();
  const box = [x, y, width, 0.7 * height].map((length) => length * devicePixelRatio);
  const wall = await createImageBitmap(new Blob([bytes]), ...box);
  const pen = new OffscreenCanvas(100, 100).getContext("2d", { willReadFrequently: true });
  pen.drawImage(wall, 0, 0, 100, 100);
  const { data } = pen.getImageData(0, 0, 100, 100);
  const shares = [0.3, 0.59, 0.11, 0];
  return data.reduce((sum, value, i) => sum + value * shares[i % 4], 0) / (data.length / 4);
}

async function measure(tab) {
  const { data } = await tab.send("Page.captureScreenshot", { format: "jpeg" });
  return tab.run(brightnessOfWall, data);
}

// Loops a link, with a picture as each beat begins, and at Stop. Until the loop has surely come
// round, there's another a third of the way through the beat. It gives the chord of each beat.
async function film(tab, { link, screen, isWide, beats }) {
  await resize(tab, screen, grain);
  await openStopped(tab, link);
  await toggleLoop(tab);
  if (isWide) await play(tab, "w");
  await tab.run(twoPaints);
  await tab.run(advance, 2000);
  const usual = await measure(tab);
  const check = async (time, when) => {
    await tab.run(advance, time);
    const seen = await measure(tab);
    const shot = `${link} at ${screen.width}x${screen.height}${isWide ? ", wide" : ""}`;
    const change = `${when}, the wall goes from ${usual.toFixed()} to ${seen.toFixed()}`;
    assert.ok(Math.abs(seen - usual) < mostChange * usual, `in ${shot}, ${change}`);
  };

  const beat = 60_000 / link.split("-")[3];
  const chords = [];
  await play(tab, "Replay");
  await tab.run(advance, 0);
  for (let i = 0; i < beats; i++) {
    await check(i === 0 ? 1 : (beat * 2) / 3, `as beat ${i + 1} begins`);
    if (i < 5) await check(beat / 3, `during beat ${i + 1}`);
    else await tab.run(advance, beat / 3);
    chords.push(await tab.run(() => document.querySelector(".chord-name").textContent));
  }
  await play(tab, "Stop");
  await check(0, "at Stop");
  return chords;
}

await withChromium(async (inNewTab) => {
  for (const isWide of [false, true]) {
    for (const tempo of [200, 60]) {
      const beats = tempo / 10;
      const shot = { link: `C-RLRLRL-1000001-${tempo}`, screen: laptop, isWide, beats };
      const inTurn = Array.from({ length: beats }, (_, i) => ["C major", "E♭ major"][i % 2]);
      assert.deepEqual(await inNewTab((tab) => film(tab, shot)), inTurn);
    }
    for (const [i, screen] of [laptop, phone, sidewaysPhone, phone, sidewaysPhone].entries()) {
      const link = drawLink(2 * i + isWide);
      await inNewTab((tab) => film(tab, { link, screen, isWide, beats: 5 }));
    }
  }
});
console.log("The wall keeps its brightness through a replay.");
