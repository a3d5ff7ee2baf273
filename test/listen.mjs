#!/usr/bin/env node
// Plays the built page in Chromium, records what it would send to the loudspeaker, and checks the
// pitches in the recording. The page is given an offline audio context, so the result doesn't
// depend on how fast this machine is.
import assert from "node:assert/strict";
import { spawn } from "node:child_process";
import { once } from "node:events";
import { mkdtemp, readFile, rm } from "node:fs/promises";
import { createServer } from "node:http";
import { tmpdir } from "node:os";
import { extname, join } from "node:path";

// Each step is a key or a button's label, and the notes that should be heard after it.
const steps = [
  ["Light C major", "C E G"],
  ["p", "C Eb G"],
  ["l", "C Eb Ab"],
  ["Strings", "C Eb Ab"],
  ["r", "C F Ab"],
  ["Organ", "C F Ab"],
  ["l", "Db F Ab"],
  ["Escape", ""],
];

// This runs in the page.
async function record(inputs) {
  const rate = 22050;
  const stepSeconds = 4;
  const context = new OfflineAudioContext(2, inputs.length * stepSeconds * rate, rate);
  Object.defineProperty(context, "state", { value: "running" });
  window.AudioContext = function () { return context; };

  const pause = () => new Promise((resolve) => setTimeout(resolve, 50));
  async function give(input) {
    const button = [...document.querySelectorAll("button")].find((it) => it.textContent === input);
    if (button) button.click();
    else document.querySelector("main").dispatchEvent(new KeyboardEvent("keydown", { key: input }));
    await pause();
  }

  while (!document.querySelector("button")) await pause();
  await give(inputs[0]);
  for (let i = 1; i < inputs.length; i++) {
    context.suspend(i * stepSeconds).then(() => give(inputs[i])).then(() => context.resume());
  }
  const samples = (await context.startRendering()).getChannelData(0);
  const body = JSON.stringify({ rate, stepSeconds, samples: [...samples] });
  await fetch("/recording", { method: "POST", body });
}

// Serves the site with the recorder added, and emits "recording" when the page sends that back.
function serve() {
  const types = { ".html": "text/html", ".js": "text/javascript", ".svg": "image/svg+xml" };
  const recorder = `(${record})(${JSON.stringify(steps.map(([input]) => input))})`;
  const server = createServer(async (request, response) => {
    if (request.method === "POST") {
      server.emit("recording", JSON.parse(Buffer.concat(await request.toArray())));
      return response.end();
    }
    const path = request.url === "/" ? "/index.html" : request.url;
    response.setHeader("content-type", types[extname(path)] ?? "text/plain");
    if (path === "/recorder.js") return response.end(recorder);
    const file = await readFile(join(process.env.SITE, path)).catch(() => null);
    if (!file) return response.writeHead(404).end();
    response.end(path === "/index.html" ? `${file}<script src="/recorder.js"></script>` : file);
  });
  return server.listen(0, "127.0.0.1");
}

async function recordInChromium() {
  const server = serve();
  await once(server, "listening");
  const profile = await mkdtemp(join(tmpdir(), "listen-"));
  const flags = ["--headless", "--remote-debugging-port=0", `--user-data-dir=${profile}`];
  // Chromium's own sandbox doesn't run as root.
  if (process.getuid() === 0) flags.push("--no-sandbox");
  const program = process.env.CHROME_PATH ?? process.env.CHROME ?? "chromium";
  const address = `http://127.0.0.1:${server.address().port}/`;
  const chromium = spawn(program, [...flags, address], { stdio: "ignore" });
  const exited = once(chromium, "exit");
  try {
    const [recording] = await once(server, "recording", { signal: AbortSignal.timeout(120_000) });
    return recording;
  } finally {
    chromium.kill();
    await exited;
    server.close();
    await rm(profile, { recursive: true, force: true, maxRetries: 10 });
  }
}

// The amplitude of a MIDI key's frequency in these samples, through a Hann window.
function amplitude(samples, rate, key) {
  const turn = (2 * Math.PI * 440 * 2 ** ((key - 69) / 12)) / rate;
  let real = 0;
  let imaginary = 0;
  samples.forEach((sample, i) => {
    const weighted = sample * Math.sin((Math.PI * i) / samples.length) ** 2;
    real += weighted * Math.cos(turn * i);
    imaginary += weighted * Math.sin(turn * i);
  });
  return (4 * Math.hypot(real, imaginary)) / samples.length;
}

// The notes of the octave round middle C that are heard in one second of sound.
function notesIn(second, rate) {
  const fifths = [0, 1, 2, 3, 4].map((i) => second.slice((i * rate) / 5, ((i + 1) * rate) / 5));
  const isHeard = (key) => fifths.some((part) => amplitude(part, rate, key) > 0.015);
  const names = "C Db D Eb E F Gb G Ab A Bb B".split(" ");
  return names.filter((_, note) => isHeard(note < 9 ? 60 + note : 48 + note)).join(" ");
}

const { rate, stepSeconds, samples } = await recordInChromium();
steps.forEach(([input, expected], i) => {
  const end = (i + 1) * stepSeconds * rate;
  assert.equal(notesIn(samples.slice(end - rate, end), rate), expected, `after ${input}`);
});
const peak = samples.reduce((most, sample) => Math.max(most, Math.abs(sample)), 0);
assert.ok(peak < 0.95, `the sound peaks at ${peak}, and may clip`);
console.log(`Every chord was heard, and the peak was ${peak.toFixed(2)}.`);
