#!/usr/bin/env node
// Times a loop of the built page by the real clock, with its sound on. It needs a quiet machine.
import assert from "node:assert/strict";
import { withChromium } from "../test/support/chromium.mjs";
import { replayAndLog, toggleLoop } from "../test/support/clock.mjs";
import { resize } from "../test/support/screens.mjs";

const devices = [
  { name: "a laptop", width: 1280, height: 800, isTouch: false, slowdown: 1, mostOff: 100 },
  { name: "a phone", width: 390, height: 844, isTouch: true, slowdown: 4, mostOff: 300 },
];

async function timeLoop(tab, device) {
  await resize(tab, device);
  await tab.send("Emulation.setCPUThrottlingRate", { rate: device.slowdown });
  await tab.send("Runtime.evaluate", { expression: "0", userGesture: true });
  await tab.run(async () => {
    location.hash = "C-PLPLPL-1111111-200";
    await new Promise((resolve) => setTimeout(resolve, 2000));
  });
  await tab.run(toggleLoop);
  await tab.run(replayAndLog);
  const { frame, at } = await tab.run(async () => {
    while (begun.length <= 100) await new Promise((resolve) => setTimeout(resolve, 500));
    return begun[100];
  });
  console.log(`On ${device.name}, the 101st chord begins after ${at.toFixed()} ms.`);
  assert.equal(frame, "Frame 5, E major");
  assert.ok(Math.abs(at - 30_000) <= device.mostOff);
}

await withChromium(async (inNewTab) => {
  for (const device of devices) await inNewTab((tab) => timeLoop(tab, device));
});
