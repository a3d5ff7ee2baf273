#!/usr/bin/env node
// Times a hundred chords of a loop by the real clock, with the sound on, and again as a phone whose
// processor is slowed four times. It needs a quiet machine, so the gate doesn't run it. The phone's
// run fails if a chord is ever drawn a beat late, since the page then falls behind for good.
import assert from "node:assert/strict";
import { withChromium } from "../test/support/chromium.mjs";
import { replayAndLog } from "../test/support/clock.mjs";
import { toggleLoop } from "../test/support/page.mjs";
import { laptop, phone, resize } from "../test/support/screens.mjs";

const devices = [
  { ...laptop, name: "a laptop", slowdown: 1, mostOff: 100 },
  { ...phone, name: "a phone", slowdown: 4, mostOff: 300 },
];

async function timeLoop(tab, device) {
  await resize(tab, device);
  await tab.send("Emulation.setCPUThrottlingRate", { rate: device.slowdown });
  await tab.send("Runtime.evaluate", { expression: "0", userGesture: true });
  await tab.run(async () => {
    location.hash = "C-PLPLPL-1111111-200";
    await new Promise((resolve) => setTimeout(resolve, 2000));
  });
  await toggleLoop(tab);
  await tab.run(replayAndLog);
  const { frame, at } = await tab.run(async () => {
    while (begun.length <= 100) await new Promise((resolve) => setTimeout(resolve, 500));
    return begun[100];
  });
  console.log(`On ${device.name}, the 101st chord begins after ${at.toFixed()} ms.`);
  assert.equal(frame, "Frame 5, E major");
  assert.ok(Math.abs(at - 30_000) <= device.mostOff);
}

await withChromium(async (inNewTab) => {
  for (const device of devices) await inNewTab((tab) => timeLoop(tab, device));
});
