// The screens that the page has to fit, and ways to look at it on them.

// Phones and tablets both ways up, windows on half a screen, laptops and monitors.
const sizes = `320x568 390x700 390x844 640x360 667x375 740x360 844x390 600x900 768x1024 800x1280
  834x1194 1024x1366 1080x1800 800x600 900x660 1024x700 1194x834 960x1000 1200x590 1200x680
  1280x630 1280x720 1280x800 1366x650 1366x768 1440x790 1600x1200 1920x940 2560x1300 3440x1300
  640x500`;

// The buttons are larger on a touch screen.
const touchSizes = "320x568 360x700 390x844 640x360 740x360 844x390 800x1280 1194x834";

export const parse = (list, isTouch) =>
  list.split(/\s+/).map((size) => {
    const [width, height] = size.split("x").map(Number);
    return { width, height, isTouch, name: isTouch ? `${size} by touch` : size };
  });

export const screens = [...parse(sizes, false), ...parse(touchSizes, true)];

// This runs in the page. It counts the things that are neither cut off nor covered.
export function countClear(selector) {
  const boxesOf = (it) => [...document.querySelectorAll(it)].map((e) => e.getBoundingClientRect());
  const [stage] = boxesOf(".stage");
  const covers = boxesOf(".subtitle, .notice, .stage-controls, .toast");
  const overlap = (a, b) =>
    a.left < b.right && b.left < a.right && a.top < b.bottom && b.top < a.bottom;
  const isOnStage = ({ left, right, top, bottom }) =>
    stage.left <= left && right <= stage.right && stage.top <= top && bottom <= stage.bottom;
  const isClear = (box) => isOnStage(box) && !covers.some((cover) => overlap(box, cover));
  return boxesOf(selector).filter(isClear).length;
}

// This runs in the page. It names each of these controls that a finger would miss in the middle or
// near an edge.
export function buttonsOutOfReach(selector) {
  const spots = [[0.5, 0.5], [0.1, 0.5], [0.9, 0.5], [0.5, 0.1], [0.5, 0.9]];
  const isInReach = (button) => {
    const { x, y, width, height } = button.getBoundingClientRect();
    return spots.every(([across, down]) =>
      button.contains(document.elementFromPoint(x + across * width, y + down * height)),
    );
  };
  return [...document.querySelectorAll(selector)]
    .filter((button) => !isInReach(button))
    .map((button) => button.ariaLabel ?? button.textContent);
}

export async function holdStill(tab) {
  const stillness = { name: "prefers-reduced-motion", value: "reduce" };
  await tab.send("Emulation.setEmulatedMedia", { features: [stillness] });
}

export async function resize(tab, { width, height, isTouch }, deviceScaleFactor = 1) {
  const metrics = { width, height, deviceScaleFactor, mobile: false };
  await tab.send("Emulation.setDeviceMetricsOverride", metrics);
  await tab.send("Emulation.setTouchEmulationEnabled", { enabled: isTouch });
}

// This runs in the page. It replays a link whose last 24 flips are one cut, which has the longest
// subtitle. That stays up when the replay is over.
export async function replayLongestCut(link) {
  const sung = "1".repeat(link.split("-")[1].length - 23);
  location.hash = `${link}-${sung}${"0".repeat(23)}1-200`;
  while (!document.querySelector(".passing")) await new Promise(requestAnimationFrame);
  await give("Replay");
  while (!document.querySelector(".subtitle.cut")) await new Promise(requestAnimationFrame);
}

// This runs in the page, which measures its stage at the first frame and has drawn by the second.
export async function twoFrames() {
  for (let i = 0; i < 2; i++) await new Promise(requestAnimationFrame);
}
