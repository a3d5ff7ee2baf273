#!/usr/bin/env node
// Records what the page would send to the loudspeaker, and checks the pitches of its chords and of
// all twelve knocks. For a handoff of each size and direction, it checks that the new voice slides
// from the old note, the old voice ends, and the other two are undisturbed. It records no cut, in
// which several voices slide. The page is given an offline audio context, so the result doesn't
// depend on how fast this machine is.
import assert from "node:assert/strict";
import { withChromium } from "./support/chromium.mjs";

const rate = 22050;
const names = "C Db D Eb E F Gb G Ab A Bb B".split(" ");

// Each step is a key or a button's label, and the notes that should be heard after it.
const steps = [
  ["Light C major", "C E G"],
  ["p", "C Eb G"],
  ["l", "C Eb Ab"],
  ["Strings", "C Eb Ab"],
  ["r", "C F Ab"],
  ["Organ", "C F Ab"],
  ["l", "Db F Ab"],
  ["Escape", ""],
];

// A handoff of each size and direction. The first P lights C major, and the last key is the flip.
const handoffs = [
  { inputs: "Choir p p", kept: "C G", from: "E", to: "Eb", semitones: -1 },
  { inputs: "Choir p r", kept: "C E", from: "G", to: "A", semitones: 2 },
  { inputs: "Strings p p l", kept: "C Eb", from: "G", to: "Ab", semitones: 1 },
  { inputs: "Organ p l r", kept: "G B", from: "E", to: "D", semitones: -2 },
];

// The address of a window for each of `names`.
const windows = "0,0 -1,2 2,0 1,-1 0,1 -1,0 2,1 1,0 0,-1 -1,1 -2,0 1,1".split(" ");

// This runs in the page. Each cue gives an input, `at` some second. If it `isLeftOut`, the voices
// that it starts aren't recorded, so that the others can be heard alone.
async function record(rate, cues, seconds) {
  const context = new OfflineAudioContext(2, seconds * rate, rate);
  Object.defineProperty(context, "state", { value: "running" });
  window.AudioContext = function () { return context; };

  const { start } = OscillatorNode.prototype;
  function startUnplugged(when) {
    this.disconnect();
    start.call(this, when);
  }

  for (const [at, due] of Map.groupBy(cues, (cue) => cue.at)) {
    context.suspend(at).then(async () => {
      for (const { input, isLeftOut } of due) {
        OscillatorNode.prototype.start = isLeftOut ? startUnplugged : start;
        await give(input);
      }
      await context.resume();
    });
  }
  return [...(await context.startRendering()).getChannelData(0)];
}

const during = (samples, from, seconds) =>
  samples.slice(Math.round(from * rate), Math.round((from + seconds) * rate));

const peakOf = (samples) => samples.reduce((most, sample) => Math.max(most, Math.abs(sample)), 0);

// The amplitude of a MIDI key's frequency in these samples, through a Hann window.
function amplitude(samples, key) {
  const turn = (2 * Math.PI * 440 * 2 ** ((key - 69) / 12)) / rate;
  let real = 0;
  let imaginary = 0;
  samples.forEach((sample, i) => {
    const weighted = sample * Math.sin((Math.PI * i) / samples.length) ** 2;
    real += weighted * Math.cos(turn * i);
    imaginary += weighted * Math.sin(turn * i);
  });
  return (4 * Math.hypot(real, imaginary)) / samples.length;
}

// A note's key in the octave round middle C, where the residents are loudest.
const keyOf = (name) => 57 + ((names.indexOf(name) + 3) % 12);

// The notes of that octave that are heard in one second of sound.
function notesIn(second) {
  const fifths = [0, 1, 2, 3, 4].map((i) => during(second, i / 5, 1 / 5));
  const isHeard = (name) => fifths.some((part) => amplitude(part, keyOf(name)) > 0.015);
  return names.filter(isHeard).join(" ");
}

// The strongest pitch between two keys, to a tenth of a semitone.
function pitchOf(samples, lowest, highest) {
  const strengths = Array.from({ length: 10 * (highest - lowest) + 1 }, (_, i) =>
    amplitude(samples, lowest + i / 10),
  );
  return lowest + strengths.indexOf(Math.max(...strengths)) / 10;
}

async function checkChords(listen) {
  const samples = await listen(steps.map(([input], i) => ({ input, at: 4 * i })), 4 * steps.length);
  steps.forEach(([input, expected], i) => {
    assert.equal(notesIn(during(samples, 4 * i + 3, 1)), expected, `after ${input}`);
  });
  assert.ok(peakOf(samples) < 0.95, `the sound peaks at ${peakOf(samples)}, and may clip`);
}

// The flip comes at one second, when the chord before it has settled.
async function checkHandoff(listen, { inputs, kept, from, to, semitones }) {
  const cues = inputs.split(" ").map((input) => ({ input, at: 0 }));
  const flip = { ...cues.pop(), at: 1 };
  const flipped = await listen([...cues, flip], 2.5);
  const held = await listen(cues, 2.5);
  const solo = await listen([...cues.map((cue) => ({ ...cue, isLeftOut: true })), flip], 2);
  const check = (isTrue, fault) => assert.ok(isTrue, `from ${from} to ${to}: ${fault}`);

  // The new voice begins on the old note, and slides to its own. Its vibrato, and the beating of
  // its tones, put a twentieth of a second's pitch out by up to a third of a semitone.
  const end = keyOf(to);
  const [first, midway, last] = [[1, 0.05], [1.04, 0.05], [1.3, 0.5]].map(([at, seconds]) =>
    pitchOf(during(solo, at, seconds), end - 4, end + 4),
  );
  check(Math.abs(first - (end - semitones)) < 0.35, `the new voice begins at key ${first}`);
  check((midway - first) * (last - midway) > 0, `the new voice goes by way of key ${midway}`);
  check(Math.abs(last - end) < 0.25, `the new voice ends at key ${last}`);
  check(peakOf(during(solo, 1, 0.25)) > peakOf(solo) / 2, "the new voice comes in late");

  // All through the handoff, two voices sound as they would have if nobody had flipped.
  const level = (samples, name, at) => amplitude(during(samples, at, 0.2), keyOf(name));
  for (const name of kept.split(" ")) {
    for (let at = 0.9; at < 2.2; at += 0.05) {
      const change = level(flipped, name, at) - level(held, name, at);
      check(Math.abs(change) < 0.003, `${name} is disturbed at ${at.toFixed(2)} s`);
    }
  }

  check(level(flipped, from, 2.2) < 0.008, "the old voice lingers");
}

async function checkKnocks(listen) {
  const samples = await listen(windows.map((input, i) => ({ input, at: 3 * i })), 3 * 12);
  names.forEach((name, note) => {
    const strike = during(samples, 3 * note, 0.15);
    assert.equal(pitchOf(strike, 48, 108), 72 + note, `the key of a knock on ${name}`);
    assert.ok(peakOf(strike) > 0.05, `a knock on ${name} is too faint`);
    assert.ok(peakOf(during(samples, 3 * note + 2.8, 0.2)) < 0.01, `a knock on ${name} rings on`);
  });
}

// This runs in the page, and gives the chord that's lit after a knock and two keys.
async function playWithoutAudio() {
  window.AudioContext = function () { throw new DOMException("No device", "NotSupportedError"); };
  for (const input of ["0,0", "p", "l"]) await give(input);
  return document.querySelector(".chord-name")?.textContent;
}

await withChromium(async (inNewTab) => {
  const listen = (cues, seconds) => inNewTab((tab) => tab.run(record, rate, cues, seconds));
  await checkChords(listen);
  await checkKnocks(listen);
  for (const handoff of handoffs) await checkHandoff(listen, handoff);
  const lit = await inNewTab((tab) => tab.run(playWithoutAudio));
  assert.equal(lit, "E minor", "the wall can't be played if the browser refuses sound");
});
console.log("Every chord, handoff and knock was heard.");
