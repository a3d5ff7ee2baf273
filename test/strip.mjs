#!/usr/bin/env node
// Uses the built page's film strip with a real mouse, finger and keyboard while the page plays, and
// checks that its frames stay where they're put. The page's clock moves only when it's wound.
import assert from "node:assert/strict";
import { withChromium } from "./chromium.mjs";
import { openStopped } from "./clock.mjs";
import { resize, twoFrames } from "./screens.mjs";

const laptop = { width: 1280, height: 800, isTouch: false };
const phone = { width: 390, height: 844, isTouch: true };

const boxOf = (tab, selector) =>
  tab.run((it) => document.querySelector(it).getBoundingClientRect().toJSON(), selector);

const middleOf = ({ x, y, width, height }) => ({ x: x + width / 2, y: y + height / 2 });

async function mouse(tab, type, { x, y }, buttons = 0) {
  const button = buttons || type === "mouseReleased" ? "left" : "none";
  await tab.send("Input.dispatchMouseEvent", { type, x, y, button, buttons, clickCount: 1 });
}

async function click(tab, point) {
  await mouse(tab, "mousePressed", point, 1);
  await mouse(tab, "mouseReleased", point);
}

const touch = (tab, type, ...touchPoints) =>
  tab.send("Input.dispatchTouchEvent", { type, touchPoints });

// This runs in the page. It waits until the strip has stopped scrolling.
async function comeToRest() {
  const film = document.querySelector(".film");
  for (let still = 0; still < 5; ) {
    const before = film.scrollLeft;
    await new Promise(requestAnimationFrame);
    still = film.scrollLeft === before ? still + 1 : 0;
  }
}

async function pass(tab, time) {
  await tab.run((it) => wind(it), time);
  await tab.run(twoFrames);
}

// This runs in the page. It gives the left edge of each frame that's in full view, by its id.
function framesInView() {
  const film = document.querySelector(".film").getBoundingClientRect();
  const boxes = [...document.querySelectorAll(".frame")].map((it) => [it.id, it.getBoundingClientRect()]);
  const seen = boxes.filter(([, box]) => film.left <= box.left && box.right <= film.right);
  return Object.fromEntries(seen.map(([id, box]) => [id, box.left]));
}

async function isLitFrameInView(tab) {
  await tab.run(comeToRest);
  const lit = await tab.run(() => document.querySelector("[aria-current=true]")?.id);
  return lit in (await tab.run(framesInView));
}

// Gives a function that checks that the frames which are in view now haven't moved. A browser
// scrolls by whole pixels, and frames aren't a whole number wide.
async function markFrames(tab) {
  await tab.run(comeToRest);
  const marked = Object.entries(await tab.run(framesInView));
  assert.ok(marked.length > 0);
  return async (when) => {
    for (const [id, left] of marked) {
      const now = await tab.run((it) => document.getElementById(it)?.getBoundingClientRect().x, id);
      assert.ok(Math.abs(now - left) <= 1, `${when}, ${id} has gone from ${left} to ${now}`);
    }
  };
}

async function replay(tab, screen, link) {
  await resize(tab, screen);
  await openStopped(tab, link);
  await tab.run(() => give("Replay"));
  await tab.run(() => scrollTo(0, document.body.scrollHeight));
  await tab.run(comeToRest);
}

const openMenu = (tab) => tab.run(() => document.querySelector("[role=menu]")?.ariaLabel);

async function checkPointing(tab) {
  await replay(tab, laptop, `C-${"RL".repeat(60)}`);
  const { x, y } = middleOf(await boxOf(tab, "#frame-10"));
  for (let stir = 0; stir <= 6; stir++) {
    await mouse(tab, "mouseMoved", { x: x + (stir % 2), y });
    await pass(tab, 500);
  }
  await click(tab, { x, y });
  await tab.run(twoFrames);
  assert.equal(await openMenu(tab), "Length of frame 11");
  const checkStill = await markFrames(tab);
  await pass(tab, 10_000);
  await checkStill("with its menu open");
}

// Each of these takes hold of the strip, and gives functions to drag it on some way and to let go.
async function grabScrollBar(tab) {
  const film = await boxOf(tab, ".film");
  const share = await tab.run(() => {
    const { scrollLeft, scrollWidth, clientWidth } = document.querySelector(".film");
    return (scrollWidth + scrollLeft - clientWidth / 2) / scrollWidth;
  });
  const point = { x: 12 + share * (film.width - 24), y: film.bottom - 4 };
  await mouse(tab, "mouseMoved", point);
  await mouse(tab, "mousePressed", point, 1);
  return {
    drag: (way) => mouse(tab, "mouseMoved", Object.assign(point, { x: point.x + 2 * way }), 1),
    letGo: () => mouse(tab, "mouseReleased", point),
  };
}

async function grabByFinger(tab) {
  const point = { ...middleOf(await boxOf(tab, ".film")), x: 370 };
  await touch(tab, "touchStart", point);
  return {
    drag: (way) => touch(tab, "touchMove", Object.assign(point, { x: point.x - way })),
    letGo: () => touch(tab, "touchEnd"),
  };
}

async function checkDragging(tab, screen, grab) {
  await replay(tab, screen, `C-${"RL".repeat(20)}`);
  const { drag, letGo } = await grab(tab);
  for (let i = 0; i < 8; i++) {
    await drag(40);
    await pass(tab, 500);
  }
  await letGo();
  assert.ok(!(await isLitFrameInView(tab)), `${grab.name} didn't leave the lit frame out of view`);
  const checkStill = await markFrames(tab);
  await pass(tab, 2500);
  await checkStill(`after ${grab.name}`);
  await pass(tab, 2500);
  assert.ok(await isLitFrameInView(tab), `after ${grab.name}, the strip doesn't follow again`);
}

await withChromium(async (inNewTab) => {
  const faults = [];
  const attempt = (check) => inNewTab(check).catch((fault) => faults.push(fault.message));
  await attempt(checkPointing);
  await attempt((tab) => checkDragging(tab, laptop, grabScrollBar));
  await attempt((tab) => checkDragging(tab, phone, grabByFinger));
  assert.equal(faults.length, 0, faults.join("\n"));
});
console.log("The strip's frames stay where they're put.");
