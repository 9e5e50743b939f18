#!/usr/bin/env node
// Looks at screenshots of the page with forced colors, as Windows' contrast themes have them.
import { withTab } from "./chromium.mjs";

const [width, height] = [1000, 760];

// Keeps the window's pixels in the page, as `shots[name]`.
async function shoot(tab, name) {
  // A dialog that's still fading in would look faint.
  await tab.run(() => document.getAnimations().forEach((animation) => animation.finish()));
  const { data } = await tab.send("Page.captureScreenshot", { optimizeForSpeed: true });
  await tab.run(async (name, png) => {
    const image = await createImageBitmap(new Blob([Uint8Array.from(atob(png), (it) => it.charCodeAt(0))]));
    const pen = new OffscreenCanvas(image.width, image.height).getContext("2d");
    pen.drawImage(image, 0, 0);
    (window.shots ??= {})[name] = pen.getImageData(0, 0, image.width, image.height).data;
  }, name, data);
}

// Shoots the window as it is, and then with one more style rule.
async function shootWithAndWithout(tab, rule) {
  await shoot(tab, "with");
  await tab.run((rule) => {
    const sheet = new CSSStyleSheet();
    sheet.replaceSync(rule);
    document.adoptedStyleSheets = [...document.adoptedStyleSheets, sheet];
  }, rule);
  await shoot(tab, "without");
  await tab.run(() => { document.adoptedStyleSheets = document.adoptedStyleSheets.slice(0, -1); });
}

// Apart from their name tags, the lanes' buttons must change no pixel of the picture.
async function faultsInPicture(tab) {
  await shootWithAndWithout(tab, ".lanes { display: none !important }");
  const changed = await tab.run(() => {
    const tags = [...document.querySelectorAll(".tag")].map((tag) => tag.getBoundingClientRect());
    let count = 0;
    for (let at = 0; at < shots.with.length; at++) {
      if (Math.abs(shots.with[at] - shots.without[at]) <= 2) continue;
      const [x, y] = [(at >> 2) % innerWidth, Math.floor((at >> 2) / innerWidth)];
      if (!tags.some((it) => x > it.left - 4 && x < it.right + 4 && y > it.top - 4 && y < it.bottom + 4)) count++;
      at |= 3;
    }

    return count;
  });

  return changed === 0 ? [] : [`${changed} pixels of the picture are painted over`];
}

// Each match must stand out, by a contrast of 3 to 1, from how it looks once `rule` has taken its mark away.
async function faultsInMarks(tab, selector, rule = `${selector} { visibility: hidden !important }`) {
  await shootWithAndWithout(tab, rule);
  const faint = await tab.run((selector) => {
    const linear = (level) => level <= 10 ? level / 3294 : ((level / 255 + 0.055) / 1.055) ** 2.4;
    const light = (shot, at) =>
      0.05 + 0.2126 * linear(shot[at]) + 0.7152 * linear(shot[at + 1]) + 0.0722 * linear(shot[at + 2]);

    // A line's box has no thickness, so this looks a pixel beyond each side.
    const standsOut = (box) => {
      for (let y = Math.floor(box.top) - 1; y <= box.bottom + 1; y++) {
        for (let x = Math.floor(box.left) - 1; x <= box.right + 1; x++) {
          const ratio = light(shots.with, 4 * (y * innerWidth + x)) / light(shots.without, 4 * (y * innerWidth + x));
          if (ratio >= 3 || ratio <= 1 / 3) return true;
        }
      }
    };

    const marks = [...document.querySelectorAll(selector)];
    return marks.length === 0 ? "all" : marks.filter((mark) => !standsOut(mark.getBoundingClientRect())).length;
  }, selector);

  return faint === 0 ? [] : [`${faint} of ${selector} can't be made out`];
}

// A selector for each kind of element that has only its color to be seen by: one that's empty, or
// a part of a chart. So a mark that's added later is checked too.
function kindsOfMark(tab) {
  return tab.run(() => {
    const root = document.querySelector("dialog[open]") ?? document.querySelector("main");
    const marks = [...root.querySelectorAll(":is(span, div):empty[class], figure svg > *")].filter((mark) => {
      const box = mark.getBoundingClientRect();
      const isDrawn = mark instanceof SVGElement || (box.width > 1 && box.height > 1);
      return isDrawn && !mark.matches(".swatch, .stub");
    });

    const kindOf = (mark) => mark instanceof SVGElement ? `figure ${mark.localName}` : `.${mark.classList[0]}`;
    return [...new Set(marks.map(kindOf))];
  });
}

// A tag's dot is the color of her shirt, which is what tells whose tag it is.
async function faultsInTags(tab) {
  await shoot(tab, "with");
  return tab.run(() => [...document.querySelectorAll(".swatch")].flatMap((swatch) => {
    const box = swatch.getBoundingClientRect();
    const at = 4 * (Math.floor(box.top + box.height / 2) * innerWidth + Math.floor(box.left + box.width / 2));
    const shown = `rgb(${shots.with.slice(at, at + 3).join(", ")})`;
    return shown === swatch.style.backgroundColor ? [] : [`${swatch.nextSibling.textContent}'s dot is ${shown}`];
  }));
}

async function faultsOnScreen(tab) {
  const has = (selector) => tab.run((it) => document.querySelector(it) !== null, selector);
  const faults = [];
  for (const kind of await kindsOfMark(tab)) {
    faults.push(...await faultsInMarks(tab, kind));
  }

  if (await has("dialog[open]")) return faults;
  faults.push(...await faultsInMarks(tab, ".exact", ".exact::after { display: none }"));
  if (await has("[aria-current]")) {
    faults.push(...await faultsInMarks(tab, "[aria-current]", "li { outline: none !important }"));
  }

  if (await has(".lanes")) faults.push(...await faultsInPicture(tab), ...await faultsInTags(tab));
  return faults;
}

async function answer(tab, races) {
  for (let race = 0; race < races; race++) await tab.press("4", "3", "2", "Enter", "s", "Enter");
}

for (const theme of ["dark", "light"]) {
  await withTab("2027-01-09T12:00:00Z", async (tab) => {
    const check = async (stage, selector) => {
      await tab.waitFor(selector);
      for (const fault of await faultsOnScreen(tab)) {
        console.log(`${theme}, ${stage}: ${fault}`);
        process.exitCode = 1;
      }
    };

    await tab.send("Emulation.setDeviceMetricsOverride", { width, height, deviceScaleFactor: 1, mobile: false });
    await tab.send("Emulation.setEmulatedMedia", {
      features: [
        { name: "forced-colors", value: "active" },
        { name: "prefers-color-scheme", value: theme },
        { name: "prefers-reduced-motion", value: "reduce" },
      ],
    });

    await tab.visit("/?flight=2027-01-09");
    await tab.waitFor(".flight");
    await check("with nobody picked", ".lane");
    await tab.press("1");
    await check("with Gita picked", '[aria-label="Gita"] .place');

    // Each moving stage is paused, so that two shots of it can be compared.
    await tab.press("2", "3", "Enter", "p");
    await check("in the real race", ".locked");
    await tab.press("s", "p");
    await check("at the finish", ".story");
    await tab.press("r", "p");
    await check("in a replay", ".dial");
    await tab.press("r", "Enter");
    await answer(tab, 7);
    await check("on the pass", ".pass");
    await tab.visit("/?flight=2027-01-08");
    await tab.waitFor('[aria-current]');
    await answer(tab, 8);
    await tab.run(() => document.querySelector('[aria-label="My flights"]').click());
    await check("in My flights", "figure");
  });
}
