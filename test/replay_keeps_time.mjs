#!/usr/bin/env node
// Checks that a replay's lateness never adds up. It loops random walks by a clock whose timers ring
// late, with stalls and changes of tempo, and checks when each frame begins.
// slow/replay_keeps_real_time.mjs times a loop by the real clock.
import assert from "node:assert/strict";
import { withChromium } from "./support/chromium.mjs";
import { openStopped, replayAndLog } from "./support/clock.mjs";
import { dice } from "./support/dice.mjs";
import { toggleLoop } from "./support/page.mjs";

// A timer counts in whole milliseconds.
function assertBegins(found, frame, at, where) {
  assert.equal(found?.frame, frame, where);
  assert.ok(Math.abs(found.at - at) <= 1, `${where}: ${frame} begins at ${found.at}, not ${at}`);
}

// On a phone, each frame was found to be about 26 milliseconds late.
async function checkLoop(tab) {
  await openStopped(tab, "C-PLPLPL-1111111-200");
  await toggleLoop(tab);
  await tab.run(replayAndLog);
  await tab.run(() => wind(33_000, () => 26));
  assertBegins(await tab.run(() => begun[100]), "Frame 5, E major", 30_026, "the 101st chord");
}

async function checkStall(tab) {
  await openStopped(tab, "C-PLR");
  await tab.run(replayAndLog);
  await tab.run(async () => {
    await wind(500);
    stall(3000);
    await wind(4000);
  });
  const begun = await tab.run(() => begun);
  ["Frame 2, C minor", "Frame 3, A♭ major", "Frame 4, F minor", "over"].forEach((frame, i) =>
    assertBegins(begun[i + 1], frame, 3500 + 1000 * i, "after a stall"),
  );
}

// This runs in the page. It waits for the next frame, whose timer rings this late.
async function beginNextFrame(late) {
  const before = begun.length;
  while (begun.length === before) await wind(50, () => late);
  return begun.at(-1);
}

// Loops a drawn walk, with most frames a little late and some a beat or more, and changes of tempo.
// `due` is worked out from the score alone, except where a frame is a beat or more late.
async function checkDrawnLoop(tab, seed) {
  const below = dice(seed);
  const lengths = [1, ...Array.from({ length: 5 }, () => [0, 1, 1, 2, 4, 8][below(6)]), 2];
  let tempo = 40 + below(161);
  const link = `C-RLRLRL-${lengths.join("")}-${tempo}`;
  const chords = ["C major", "A minor", "F major", "D minor", "B♭ major", "G minor", "E♭ major"];
  const round = lengths
    .map((beats, step) => ({ beats, frame: `Frame ${step + 1}, ${chords[step]}` }))
    .filter(({ beats }) => beats > 0);
  await openStopped(tab, link);
  await toggleLoop(tab);
  await tab.run(replayAndLog);

  let due = 0;
  for (let i = 0; i < 30; i++) {
    due += (round[i % round.length].beats * 60_000) / tempo;
    if (below(5) === 0) await tab.run(setTempo, (tempo = 40 + below(161)));
    const beats = [0, 0.05, 0.1, 0.3, 0.75, 1.02, 2.5, 30][below(8)];
    const late = (beats * 60_000) / tempo;
    const found = await tab.run(beginNextFrame, late);
    assertBegins(found, round[(i + 1) % round.length].frame, due + late, `${link}, change ${i + 1}`);
    if (beats >= 1) due = found.at;
  }
}

// This runs in the page.
function setTempo(tempo) {
  const field = document.querySelector("#tempo");
  field.value = tempo;
  for (const name of ["input", "change"]) field.dispatchEvent(new Event(name, { bubbles: true }));
}

await withChromium(async (inNewTab) => {
  for (let seed = 0; seed < 6; seed++) await inNewTab((tab) => checkDrawnLoop(tab, seed));
  for (const check of [checkStall, checkLoop]) await inNewTab(check);
});
console.log("A replay keeps to its tempo.");
