// Opens the built page in Chromium, for the scripts in test/ and slow/.
import { spawn } from "node:child_process";
import { once } from "node:events";
import { mkdtemp, readFile, rm } from "node:fs/promises";
import { createServer } from "node:http";
import { tmpdir } from "node:os";
import { extname, join } from "node:path";
import { laptop } from "./screens.mjs";

const timeLimit = 300_000;

function serveSite() {
  const types = {
    ".css": "text/css",
    ".html": "text/html",
    ".js": "text/javascript",
    ".svg": "image/svg+xml",
  };
  const server = createServer(async (request, response) => {
    const path = request.url === "/" ? "/index.html" : request.url;
    const file = await readFile(join(process.env.SITE, path)).catch(() => null);
    if (!file) return response.writeHead(404).end();
    response.writeHead(200, { "content-type": types[extname(path)] ?? "text/plain" }).end(file);
  });
  return server.listen(0, "127.0.0.1");
}

function launch(profile) {
  const flags = ["--headless", "--remote-debugging-pipe", `--user-data-dir=${profile}`];
  // Chromium's own sandbox doesn't run as root.
  if (process.getuid() === 0) flags.push("--no-sandbox");
  const program = process.env.CHROME_PATH ?? process.env.CHROME ?? "chromium";
  const stdio = ["ignore", "ignore", "ignore", "pipe", "pipe"];
  return spawn(program, flags, { stdio, timeout: timeLimit });
}

// Returns a function that sends a command of the DevTools protocol, and waits for its result.
function connect(chromium) {
  const waiting = new Map();
  let lastId = 0;
  let unread = "";
  chromium.stdio[4].setEncoding("utf8").on("data", (chunk) => {
    const messages = chunk.split("\0");
    messages[0] = unread + messages[0];
    unread = messages.pop();
    for (const reply of messages.map((text) => JSON.parse(text))) waiting.get(reply.id)?.(reply);
  });
  chromium.on("exit", () => waiting.forEach((answer) => answer({ error: "Chromium has gone" })));

  return async (method, params, sessionId) => {
    const id = ++lastId;
    chromium.stdio[3].write(`${JSON.stringify({ id, method, params, sessionId })}\0`);
    const { result, error } = await new Promise((answer) => waiting.set(id, answer));
    waiting.delete(id);
    if (error) throw new Error(`${method}: ${JSON.stringify(error)}`);
    return result;
  };
}

async function withTab(sendToBrowser, address, use) {
  const { targetId } = await sendToBrowser("Target.createTarget", { url: "about:blank" });
  const { sessionId } = await sendToBrowser("Target.attachToTarget", { targetId, flatten: true });
  const send = (method, params) => sendToBrowser(method, params, sessionId);

  // Calls a function in the page, where it sees only its arguments.
  async function run(code, ...args) {
    const expression = `(${code})(...${JSON.stringify(args)})`;
    const options = { expression, awaitPromise: true, returnByValue: true };
    const { result, exceptionDetails } = await send("Runtime.evaluate", options);
    if (exceptionDetails) throw new Error(result.description);
    return result.value;
  }

  const screen = { width: laptop.width, height: laptop.height, deviceScaleFactor: 1, mobile: false };
  await send("Emulation.setDeviceMetricsOverride", screen);
  await send("Page.navigate", { url: address });
  await run(async () => {
    // A script may stop the page's timers, so this keeps the real one.
    const { setTimeout } = window;
    const pause = () => new Promise((resolve) => setTimeout(resolve, 20));
    while (!document.querySelector("button")) await pause();

    // An input is a button's label, a window's address such as "1,0", or a key.
    window.give = async (input) => {
      const target = [...document.querySelectorAll("button, .window")].find(
        (it) => (it.dataset.at ?? it.textContent) === input,
      );
      const main = document.querySelector("main");
      if (target) target.dispatchEvent(new PointerEvent("click", { bubbles: true }));
      else main.dispatchEvent(new KeyboardEvent("keydown", { key: input }));
      await pause();
    };
  });
  const result = await use({ send, run });
  await sendToBrowser("Target.closeTarget", { targetId });
  return result;
}

// Calls `use(inNewTab)`, where `inNewTab(useTab)` opens the page afresh for `useTab(tab)`.
export async function withChromium(use) {
  const server = serveSite();
  await once(server, "listening");
  const profile = await mkdtemp(join(tmpdir(), "harmony-"));
  const chromium = launch(profile);
  const exited = once(chromium, "exit");
  try {
    const send = connect(chromium);
    const address = `http://127.0.0.1:${server.address().port}/`;
    return await use((useTab) => withTab(send, address, useTab));
  } finally {
    chromium.kill();
    await exited;
    server.close();
    await rm(profile, { recursive: true, force: true, maxRetries: 10 });
  }
}
