#!/usr/bin/env node
// Checks that the film strip's frames stay where they're put. It uses the strip in six ways, with a
// real mouse, finger and keyboard, while a replay adds and drops frames, ends or comes round, and
// during a scene. It also tries a flip by hand, and a jump of over 500 frames. The page's clock
// moves only when it's wound.
import assert from "node:assert/strict";
import { withChromium } from "./support/chromium.mjs";
import { openStopped } from "./support/clock.mjs";
import { play, toggleLoop, twoPaints } from "./support/page.mjs";
import { laptop, phone, resize } from "./support/screens.mjs";

const boxOf = (tab, selector) =>
  tab.run((it) => document.querySelector(it).getBoundingClientRect().toJSON(), selector);

const middleOf = ({ x, y, width, height }) => ({ x: x + width / 2, y: y + height / 2 });

async function mouse(tab, type, { x, y }, buttons = 0) {
  const button = buttons || type === "mouseReleased" ? "left" : "none";
  await tab.send("Input.dispatchMouseEvent", { type, x, y, button, buttons, clickCount: 1 });
}

async function click(tab, point) {
  await mouse(tab, "mousePressed", point, 1);
  await mouse(tab, "mouseReleased", point);
}

const wheel = (tab, point, deltaX, deltaY) =>
  tab.send("Input.dispatchMouseEvent", { type: "mouseWheel", ...point, deltaX, deltaY });

const touch = (tab, type, ...touchPoints) =>
  tab.send("Input.dispatchTouchEvent", { type, touchPoints });

// This runs in the page. It waits until the strip has stopped scrolling.
async function comeToRest() {
  const film = document.querySelector(".film");
  for (let still = 0; still < 5; ) {
    const before = film.scrollLeft;
    await new Promise(requestAnimationFrame);
    still = film.scrollLeft === before ? still + 1 : 0;
  }
}

async function pass(tab, time) {
  await tab.run((it) => wind(it), time);
  await tab.run(twoPaints);
}

// This runs in the page. It gives the left edge of each frame that's in full view, by its id.
function framesInView() {
  const film = document.querySelector(".film").getBoundingClientRect();
  const frames = [...document.querySelectorAll(".film .frame")];
  const boxes = frames.map((it) => [it.id, it.getBoundingClientRect()]);
  const seen = boxes.filter(([, box]) => film.left <= box.left && box.right <= film.right);
  return Object.fromEntries(seen.map(([id, box]) => [id, box.left]));
}

async function isLitFrameInView(tab) {
  await tab.run(comeToRest);
  const lit = await tab.run(() => document.querySelector("[aria-current=true]")?.id);
  return lit in (await tab.run(framesInView));
}

// Gives a function that checks that the frames which are in view now haven't moved. A browser
// scrolls by whole pixels, and frames aren't a whole number wide.
async function markFrames(tab) {
  await tab.run(comeToRest);
  const marked = Object.entries(await tab.run(framesInView));
  assert.ok(marked.length > 0);
  return async (when) => {
    for (const [id, left] of marked) {
      const now = await tab.run((it) => document.getElementById(it)?.getBoundingClientRect().x, id);
      assert.ok(Math.abs(now - left) <= 1, `${when}, ${id} has gone from ${left} to ${now}`);
    }
  };
}

async function replay(tab, screen, link) {
  await resize(tab, screen);
  await openStopped(tab, link);
  await play(tab, "Replay");
  await tab.run(() => scrollTo(0, document.body.scrollHeight));
  await tab.run(comeToRest);
}

const tally = (tab) => tab.run(() => document.querySelector(".tally").textContent);

const openMenu = (tab) => tab.run(() => document.querySelector("[role=menu]")?.ariaLabel);

async function checkPointing(tab) {
  await replay(tab, laptop, `C-${"RL".repeat(60)}`);
  const { x, y } = middleOf(await boxOf(tab, "#frame-10"));
  for (let stir = 0; stir <= 6; stir++) {
    await mouse(tab, "mouseMoved", { x: x + (stir % 2), y });
    await pass(tab, 500);
  }
  await click(tab, { x, y });
  await tab.run(twoPaints);
  assert.equal(await openMenu(tab), "Length of frame 11");
  const checkStill = await markFrames(tab);
  await pass(tab, 130_000);
  await checkStill("with its menu open");
}

// Each of these takes hold of the strip, and gives functions to drag it on some way and to let go.
async function grabScrollBar(tab) {
  const film = await boxOf(tab, ".film");
  const share = await tab.run(() => {
    const { scrollLeft, scrollWidth, clientWidth } = document.querySelector(".film");
    return (scrollWidth + scrollLeft - clientWidth / 2) / scrollWidth;
  });
  const point = { x: 12 + share * (film.width - 24), y: film.bottom - 4 };
  await mouse(tab, "mouseMoved", point);
  await mouse(tab, "mousePressed", point, 1);
  return {
    drag: (way) => mouse(tab, "mouseMoved", Object.assign(point, { x: point.x + 2 * way }), 1),
    letGo: () => mouse(tab, "mouseReleased", point),
  };
}

async function grabByFinger(tab) {
  const point = { ...middleOf(await boxOf(tab, ".film")), x: 370 };
  await touch(tab, "touchStart", point);
  return {
    drag: (way) => touch(tab, "touchMove", Object.assign(point, { x: point.x - way })),
    letGo: () => touch(tab, "touchEnd"),
  };
}

async function checkDragging(tab, screen, grab) {
  await replay(tab, screen, `C-${"RL".repeat(20)}`);
  const { drag, letGo } = await grab(tab);
  for (let i = 0; i < 8; i++) {
    await drag(45);
    await pass(tab, 500);
  }
  await letGo();
  assert.ok(!(await isLitFrameInView(tab)), `${grab.name} didn't leave the lit frame out of view`);
  const checkStill = await markFrames(tab);
  await pass(tab, 2500);
  await checkStill(`after ${grab.name}`);
  await pass(tab, 2500);
  assert.ok(await isLitFrameInView(tab), `after ${grab.name}, the strip doesn't follow again`);
}

const away = { x: 300, y: 200 };

async function pointAtFrame(tab) {
  const ids = Object.keys(await tab.run(framesInView));
  const point = middleOf(await boxOf(tab, `#${ids[2]}`));
  await mouse(tab, "mouseMoved", point);
  return point;
}

async function press(tab, key, windowsVirtualKeyCode) {
  for (const type of ["rawKeyDown", "keyUp"]) {
    await tab.send("Input.dispatchKeyEvent", { type, key, windowsVirtualKeyCode });
  }
}

// Each way of using the strip begins, and gives what to do every two seconds and how to end.
const uses = {
  async "a mouse at rest"(tab) {
    await pointAtFrame(tab);
    return { end: () => mouse(tab, "mouseMoved", away) };
  },
  async "the wheel"(tab) {
    const point = await pointAtFrame(tab);
    await wheel(tab, point, -100, 0);
    return { goOn: () => wheel(tab, point, 0, 1), end: () => wheel(tab, point, 0, 1) };
  },
  async "the keys"(tab) {
    await tab.run(() => document.querySelector("[aria-current=true]").focus());
    await press(tab, "ArrowLeft", 37);
    return { goOn: () => press(tab, "Shift", 16), end: () => press(tab, "Shift", 16) };
  },
  async "a menu"(tab) {
    await click(tab, await pointAtFrame(tab));
    await mouse(tab, "mouseMoved", away);
    return { end: () => tab.run(() => document.querySelector("[aria-checked=true]").click()) };
  },
  async "a held scroll bar"(tab) {
    const { drag, letGo } = await grabScrollBar(tab);
    await drag(-10);
    return { end: letGo };
  },
  async "a held finger"(tab) {
    await tab.send("Emulation.setTouchEmulationEnabled", { enabled: true });
    const { drag, letGo } = await grabByFinger(tab);
    for (let i = 0; i < 3; i++) await drag(-30);
    return { end: async () => void (await drag(0), await letGo()) };
  },
};

// A walk at 200 whose frames have these lengths.
const fast = (lengths) => `C-${"RL".repeat(200).slice(1, lengths.length)}-${lengths}-200`;

// Each of these has played for `from` milliseconds when the strip is first used.
const plays = {
  "a replay that adds and drops frames": { link: fast(`${"10000000".repeat(40)}1`) },
  "a replay that ends": { link: fast(`${"1".repeat(10)}${"0".repeat(120)}1`) },
  "a loop that comes round": { link: fast(`8${"0".repeat(220)}44`), from: 2500, isLoop: true },
  "a scene": { link: fast("1".repeat(110)), button: "End credits" },
};

async function checkUse(tab, use, { link, from = 700, isLoop, button = "Replay" }) {
  await openStopped(tab, link);
  if (isLoop) await toggleLoop(tab);
  await tab.run((label) => {
    [...document.querySelectorAll("button")].find((it) => it.textContent.startsWith(label)).click();
  }, button);
  await pass(tab, from);
  await tab.run(comeToRest);
  const { goOn, end } = await use(tab);
  const checkStill = await markFrames(tab);
  for (let second = 2; second <= 6; second += 2) {
    await pass(tab, 2000);
    await checkStill(`after ${second} seconds`);
    assert.ok(await tab.run(() => !!document.querySelector("[aria-current=true]")), "none is lit");
    await goOn?.();
  }
  // A replay that ends while a menu is open leaves the strip where it is, as a scene does.
  const isReplaying = await tab.run(() => !!document.querySelector(".replaying"));
  const goesBack = button === "Replay" && (isReplaying || !(await openMenu(tab)));
  await end();
  await tab.run(twoPaints);
  await pass(tab, 2900);
  await checkStill("just under three seconds after it ends");
  await pass(tab, 200);
  if (goesBack) assert.ok(await isLitFrameInView(tab), "it doesn't follow again");
  const frames = await tab.run(() => document.querySelectorAll(".film .frame").length);
  assert.ok(frames <= 200, `it still has ${frames} frames`);
}

async function checkFlipWhileScrolledBack(tab) {
  await openStopped(tab, `C-${"RL".repeat(20)}`);
  const point = middleOf(await boxOf(tab, ".film"));
  await wheel(tab, point, -9999, 0);
  await tab.run(comeToRest);
  assert.ok("frame-0" in (await tab.run(framesInView)), "the strip isn't at its start");
  await play(tab, "p");
  await pass(tab, 5000);
  assert.equal(await tally(tab), "41 flips · 24 of 24 chords");
  assert.ok(!(await isLitFrameInView(tab)), "the strip has gone to the lit frame");
  assert.ok("frame-2" in (await tab.run(framesInView)), "frame 3 is out of view");
}

// The light jumps after six seconds, over more frames than a strip that's in use will add.
async function checkFarJump(tab) {
  await replay(tab, laptop, `C-${"RL".repeat(400)}-4${"0".repeat(799)}8-40`);
  await mouse(tab, "mouseMoved", middleOf(await boxOf(tab, "#frame-2")));
  const checkStill = await markFrames(tab);
  const checkWaiting = async (when) => {
    await checkStill(when);
    assert.equal(await tally(tab), "800 flips · 24 of 24 chords");
    assert.ok(await tab.run(() => !document.querySelector("[aria-current=true]")), "one is lit");
  };
  await pass(tab, 7500);
  await checkWaiting("after the jump");
  await mouse(tab, "mouseMoved", away);
  await pass(tab, 2000);
  await checkWaiting("two seconds after the mouse leaves");
  await pass(tab, 2500);
  assert.ok(await isLitFrameInView(tab), "it doesn't follow again");
}

await withChromium(async (inNewTab) => {
  const faults = [];
  const attempt = (name, check) =>
    inNewTab((tab) => check(tab).catch((fault) => faults.push(`${name}: ${fault.message}`)));
  await attempt("pointing", checkPointing);
  await attempt("dragging", (tab) => checkDragging(tab, laptop, grabScrollBar));
  await attempt("dragging", (tab) => checkDragging(tab, phone, grabByFinger));
  await attempt("a flip by hand", checkFlipWhileScrolledBack);
  await attempt("a far jump", checkFarJump);
  for (const [way, use] of Object.entries(uses)) {
    for (const [name, playing] of Object.entries(plays)) {
      await attempt(`${way} in ${name}`, (tab) => checkUse(tab, use, playing));
    }
  }
  assert.equal(faults.length, 0, faults.join("\n"));
});
console.log("The strip's frames stay where they're put.");
