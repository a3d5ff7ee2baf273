// Gives the built page a clock that moves only when a script says so, however busy this machine is.
import { openLink, play } from "./page.mjs";

// This runs in the page. It defines two functions, which take milliseconds. `stall` lets time pass
// with the page frozen. `wind` rings each timer that comes due, `lateness()` after it should.
function takeOverClock() {
  const timers = new Map();
  const { clearTimeout } = window;
  let now = Math.ceil(performance.now());
  let lastId = 1e6;
  performance.now = () => now;
  window.clearTimeout = (id) => timers.delete(id) || clearTimeout(id);
  window.setTimeout = (ring, delay = 0, ...args) => {
    timers.set(++lastId, { due: now + delay, ring: () => ring(...args) });
    return lastId;
  };

  window.stall = (time) => void (now += time);
  window.wind = async (time, lateness = () => 0) => {
    const end = now + time;
    for (;;) {
      const [id, timer] = [...timers].sort(([, a], [, b]) => a.due - b.due)[0] ?? [];
      if (!timer || timer.due > end) break;
      timers.delete(id);
      now = Math.max(now, timer.due + lateness());
      timer.ring();
      await scheduler.yield();
    }
    now = Math.max(now, end);
  };
}

// Opens a link, muted, and leaves the page's clock stopped.
export async function openStopped(tab, link) {
  await openLink(tab, link);
  await play(tab, "m");
  await tab.run(takeOverClock);
}

// This runs in the page. It presses Replay, and from then on `begun` has each frame that has been
// lit, with the time since the first. The end of the replay counts as a frame, called "over".
export async function replayAndLog() {
  window.begun = [];
  let first;
  new MutationObserver(() => {
    const lit = document.querySelector(".replaying [aria-current=true]");
    const frame = lit?.ariaLabel.split(", ").slice(0, 2).join(", ") ?? "over";
    if (frame === (begun.at(-1)?.frame ?? "over")) return;
    first ??= performance.now();
    begun.push({ frame, at: performance.now() - first });
  }).observe(document.querySelector(".film"), { subtree: true, attributes: true });
  await give("Replay");
}
