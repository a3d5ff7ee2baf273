#!/usr/bin/env node
// Plays the built page in Chromium, records what it would send to the loudspeaker, and checks the
// pitches in the recording. The page is given an offline audio context, so the result doesn't
// depend on how fast this machine is.
import assert from "node:assert/strict";
import { withChromium } from "./chromium.mjs";

// Each step is a key or a button's label, and the notes that should be heard after it.
const steps = [
  ["Light C major", "C E G"],
  ["p", "C Eb G"],
  ["l", "C Eb Ab"],
  ["Strings", "C Eb Ab"],
  ["r", "C F Ab"],
  ["Organ", "C F Ab"],
  ["l", "Db F Ab"],
  ["Escape", ""],
];

// This runs in the page.
async function record(inputs) {
  const rate = 22050;
  const stepSeconds = 4;
  const context = new OfflineAudioContext(2, inputs.length * stepSeconds * rate, rate);
  Object.defineProperty(context, "state", { value: "running" });
  window.AudioContext = function () { return context; };

  await give(inputs[0]);
  for (let i = 1; i < inputs.length; i++) {
    context.suspend(i * stepSeconds).then(() => give(inputs[i])).then(() => context.resume());
  }
  const samples = (await context.startRendering()).getChannelData(0);
  return { rate, stepSeconds, samples: [...samples] };
}

// The amplitude of a MIDI key's frequency in these samples, through a Hann window.
function amplitude(samples, rate, key) {
  const turn = (2 * Math.PI * 440 * 2 ** ((key - 69) / 12)) / rate;
  let real = 0;
  let imaginary = 0;
  samples.forEach((sample, i) => {
    const weighted = sample * Math.sin((Math.PI * i) / samples.length) ** 2;
    real += weighted * Math.cos(turn * i);
    imaginary += weighted * Math.sin(turn * i);
  });
  return (4 * Math.hypot(real, imaginary)) / samples.length;
}

// The notes of the octave round middle C that are heard in one second of sound.
function notesIn(second, rate) {
  const fifths = [0, 1, 2, 3, 4].map((i) => second.slice((i * rate) / 5, ((i + 1) * rate) / 5));
  const isHeard = (key) => fifths.some((part) => amplitude(part, rate, key) > 0.015);
  const names = "C Db D Eb E F Gb G Ab A Bb B".split(" ");
  return names.filter((_, note) => isHeard(note < 9 ? 60 + note : 48 + note)).join(" ");
}

const { rate, stepSeconds, samples } = await withChromium((inNewTab) =>
  inNewTab((tab) => tab.run(record, steps.map(([input]) => input))),
);
steps.forEach(([input, expected], i) => {
  const end = (i + 1) * stepSeconds * rate;
  assert.equal(notesIn(samples.slice(end - rate, end), rate), expected, `after ${input}`);
});
const peak = samples.reduce((most, sample) => Math.max(most, Math.abs(sample)), 0);
assert.ok(peak < 0.95, `the sound peaks at ${peak}, and may clip`);
console.log(`Every chord was heard, and the peak was ${peak.toFixed(2)}.`);
