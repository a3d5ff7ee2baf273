// Ways to set the built page up and to work it, which several scripts share.

// This runs in the page, which measures its stage at the first paint and has drawn by the second.
export async function twoPaints() {
  for (let i = 0; i < 2; i++) await new Promise(requestAnimationFrame);
}

// With motion reduced, the camera is where it's going at once.
export async function reduceMotion(tab) {
  const stillness = { name: "prefers-reduced-motion", value: "reduce" };
  await tab.send("Emulation.setEmulatedMedia", { features: [stillness] });
}

// Opens a link such as "C-PLR", and dismisses its notice.
export const openLink = (tab, link) =>
  tab.run(async (code) => {
    location.hash = code;
    while (!document.querySelector(".toast")) await new Promise(requestAnimationFrame);
    document.querySelector(".toast [aria-label=Dismiss]").click();
  }, link);

// Gives inputs such as "p l Replay", in order.
export async function play(tab, inputs) {
  for (const input of inputs.trim().split(" ")) await tab.run((it) => give(it), input);
}

export const toggleLoop = (tab) => tab.run(() => document.querySelector("[role=switch]").click());

// Gives a link the lengths that make its last 24 flips one cut, which has the longest subtitle.
export function withLongestCut(link) {
  const sung = "1".repeat(link.split("-")[1].length - 23);
  return `${link}-${sung}${"0".repeat(23)}1-200`;
}

// Replays the walk as far as its first cut. A last cut's subtitle stays up when the replay is over.
export const replayToCut = (tab) =>
  tab.run(async () => {
    while (!document.querySelector(".passing")) await new Promise(requestAnimationFrame);
    await give("Replay");
    while (!document.querySelector(".subtitle.cut")) await new Promise(requestAnimationFrame);
  });
