#!/usr/bin/env node
// Checks when each frame of the built page's replays begins, by a clock whose timers ring late.
// slow/tempo.mjs does the same by the real one.
import assert from "node:assert/strict";
import { withChromium } from "./chromium.mjs";
import { openStopped, replayAndLog, toggleLoop } from "./clock.mjs";

// A timer counts in whole milliseconds.
function assertBegins(found, frame, at, where) {
  assert.equal(found?.frame, frame, where);
  assert.ok(Math.abs(found.at - at) <= 1, `${where}: ${frame} begins at ${found.at}, not ${at}`);
}

// On a phone, each frame was found to be about 26 milliseconds late.
async function checkLoop(tab) {
  await openStopped(tab, "C-PLPLPL-1111111-200");
  await tab.run(toggleLoop);
  await tab.run(replayAndLog);
  await tab.run(() => wind(33_000, () => 26));
  assertBegins(await tab.run(() => begun[100]), "Frame 5, E major", 30_026, "the 101st chord");
}

async function checkStall(tab) {
  await openStopped(tab, "C-PLR");
  await tab.run(replayAndLog);
  await tab.run(async () => {
    await wind(500);
    stall(3000);
    await wind(4000);
  });
  const begun = await tab.run(() => begun);
  ["Frame 2, C minor", "Frame 3, A♭ major", "Frame 4, F minor", "over"].forEach((frame, i) =>
    assertBegins(begun[i + 1], frame, 3500 + 1000 * i, "after a stall"),
  );
}

await withChromium(async (inNewTab) => {
  for (const check of [checkStall, checkLoop]) await inNewTab(check);
});
console.log("A replay keeps to its tempo.");
