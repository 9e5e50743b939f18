#!/usr/bin/env node
// Presses Copy my result in a browser that refuses the clipboard.
import assert from "node:assert/strict";
import { withTab } from "./chromium.mjs";

// The keys for the flight of 2027-01-09: seven races right, and then Hope, Cleo, Emi and Gita.
const answers = ["432", "243", "412", "431", "241", "413", "214", "412"];

await withTab("2027-01-09T12:00:00Z", async (tab) => {
  const texts = (selector) =>
    tab.run((it) => [...document.querySelectorAll(it)].map((element) => element.textContent), selector);

  await tab.send("Emulation.setDeviceMetricsOverride", { width: 1366, height: 768, deviceScaleFactor: 1, mobile: false });
  await tab.send("Emulation.setEmulatedMedia", { features: [{ name: "prefers-reduced-motion", value: "reduce" }] });
  await tab.send("Browser.setPermission", { permission: { name: "clipboard-write" }, setting: "denied" });
  await tab.visit("/?flight=2027-01-09");
  await tab.waitFor(".flight");
  for (const keys of answers) await tab.press(...keys, "Enter", "s", "Enter");

  await tab.waitFor(".pass");
  assert.deepEqual(await texts(".actions .primary"), ["Copy my result"]);
  await tab.run(() => document.querySelector(".actions .primary").focus());
  await tab.press("Enter");
  await tab.waitFor(".toast");
  assert.match((await texts(".toast")).join(), /This browser wouldn’t copy it\./);
  assert.deepEqual(await texts(".pass h2, .pass dd"), ["First class", "770 of 800", "8 of 8", "100%"]);
});
