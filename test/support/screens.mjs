// The screens that the page has to fit.

// Phones and tablets both ways up, windows on half a screen, laptops and monitors.
const sizes = `320x568 390x700 390x844 640x360 667x375 740x360 844x390 600x900 768x1024 800x1280
  834x1194 1024x1366 1080x1800 800x600 900x660 1024x700 1194x834 960x1000 1200x590 1200x680
  1280x630 1280x720 1280x800 1366x650 1366x768 1440x790 1600x1200 1920x940 2560x1300 3440x1300
  640x500`;

// The buttons are larger on a touch screen.
const touchSizes = "320x568 360x700 390x844 640x360 740x360 844x390 800x1280 1194x834";

export const screensOf = (list, isTouch) =>
  list.split(/\s+/).map((size) => {
    const [width, height] = size.split("x").map(Number);
    return { width, height, isTouch, name: isTouch ? `${size} by touch` : size };
  });

export const screens = [...screensOf(sizes, false), ...screensOf(touchSizes, true)];

// A tab opens at the laptop's size.
export const [laptop] = screensOf("1280x800", false);
export const [phone, sidewaysPhone] = screensOf("390x844 844x390", true);

export async function resize(tab, { width, height, isTouch }, deviceScaleFactor = 1) {
  const metrics = { width, height, deviceScaleFactor, mobile: false };
  await tab.send("Emulation.setDeviceMetricsOverride", metrics);
  await tab.send("Emulation.setTouchEmulationEnabled", { enabled: isTouch });
}
