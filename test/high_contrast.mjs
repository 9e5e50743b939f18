#!/usr/bin/env node
// Looks at screenshots of the page with forced colors, as Windows' contrast themes have them.
import { withTab } from "./chromium.mjs";

const [width, height] = [1000, 700];

async function press(tab, ...keys) {
  for (const key of keys) {
    await tab.send("Input.dispatchKeyEvent", { type: "keyDown", key, text: key === "Enter" ? "\r" : key });
    await tab.send("Input.dispatchKeyEvent", { type: "keyUp", key });
    await tab.run(() => new Promise((done) => requestAnimationFrame(() => setTimeout(done))));
  }
}

// Keeps the window's pixels in the page, as `shots[name]`.
async function shoot(tab, name) {
  const { data } = await tab.send("Page.captureScreenshot", { optimizeForSpeed: true });
  await tab.run(async (name, png) => {
    const image = await createImageBitmap(new Blob([Uint8Array.from(atob(png), (it) => it.charCodeAt(0))]));
    const pen = new OffscreenCanvas(image.width, image.height).getContext("2d");
    pen.drawImage(image, 0, 0);
    (window.shots ??= {})[name] = pen.getImageData(0, 0, image.width, image.height).data;
  }, name, data);
}

// Shoots the window as it is, and then with one more style rule.
async function shootWithAndWithout(tab, rule) {
  await shoot(tab, "with");
  await tab.run((rule) => {
    const sheet = new CSSStyleSheet();
    sheet.replaceSync(rule);
    document.adoptedStyleSheets = [...document.adoptedStyleSheets, sheet];
  }, rule);
  await shoot(tab, "without");
  await tab.run(() => { document.adoptedStyleSheets = document.adoptedStyleSheets.slice(0, -1); });
}

// Apart from their name tags, the lanes' buttons must change no pixel of the picture.
async function faultsInPicture(tab) {
  await shootWithAndWithout(tab, ".lanes { display: none !important }");
  const changed = await tab.run(() => {
    const tags = [...document.querySelectorAll(".tag")].map((tag) => tag.getBoundingClientRect());
    let count = 0;
    for (let at = 0; at < shots.with.length; at++) {
      if (Math.abs(shots.with[at] - shots.without[at]) <= 2) continue;
      const [x, y] = [(at >> 2) % innerWidth, Math.floor((at >> 2) / innerWidth)];
      if (!tags.some((it) => x > it.left - 4 && x < it.right + 4 && y > it.top - 4 && y < it.bottom + 4)) count++;
      at |= 3;
    }

    return count;
  });

  return changed === 0 ? [] : [`${changed} pixels of the picture are painted over`];
}

for (const theme of ["dark", "light"]) {
  await withTab("2027-01-09T12:00:00Z", async (tab) => {
    const check = async (stage, selector) => {
      await tab.waitFor(selector);
      for (const fault of await faultsInPicture(tab)) {
        console.log(`${theme}, ${stage}: ${fault}`);
        process.exitCode = 1;
      }
    };

    await tab.send("Emulation.setDeviceMetricsOverride", { width, height, deviceScaleFactor: 1, mobile: false });
    await tab.send("Emulation.setEmulatedMedia", {
      features: [
        { name: "forced-colors", value: "active" },
        { name: "prefers-color-scheme", value: theme },
        { name: "prefers-reduced-motion", value: "reduce" },
      ],
    });

    await tab.visit("/?flight=2027-01-09");
    await tab.waitFor(".flight");
    await press(tab, "1");
    await check("with Gita picked", '[aria-label="Gita"] .place');
  });
}
