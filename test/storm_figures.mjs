#!/usr/bin/env node
// Takes a picture of each figure of waves and wind with and without the curves, to see that none
// runs through it. A page test can't read pixels.
import assert from "node:assert/strict";
import { withTab } from "./paper/chromium.mjs";

const storm = `
  2027-04-13 00:00, 1, 8
  2027-04-13 06:00, 1.4, 12
  2027-04-13 12:00, 3.5, 22
  2027-04-13 18:00, 5.5, 30
  2027-04-14 00:00, 6, 32`;

const figures = `[...document.querySelectorAll(".reading")].map(reading => {
  const digits = document.createRange();
  digits.selectNodeContents(reading);
  const { x, y, width, height } = digits.getBoundingClientRect();
  return { text: reading.textContent, clip: { x: x + scrollX, y: y + scrollY, width, height, scale: 1 } };
})`;

async function type(tab, selector, text) {
  await tab.until(`document.querySelector("${selector}")`);
  await tab.run(`{
    const field = document.querySelector("${selector}");
    field.value = ${JSON.stringify(text)};
    field.dispatchEvent(new Event("input", { bubbles: true }));
  }`);
}

async function picture(tab, clip, curves) {
  await tab.run(`for (const curve of document.querySelectorAll("#waves polyline, #wind polyline")) {
    curve.style.visibility = "${curves}";
  }`);
  return (await tab.send("Page.captureScreenshot", { clip })).data;
}

await withTab(process.env.SITE, async tab => {
  await tab.load();
  await tab.click("forecast");
  await type(tab, "#own-forecast input", "Storm");
  await type(tab, "#forecast-lines", storm);
  await tab.click("Use this forecast");
  await tab.until("!document.querySelector('dialog')");

  // A trial's curves are thicker, and cross other figures.
  await type(tab, "#early", "2");
  await tab.until("document.querySelectorAll('polyline.early').length === 2");
  for (const width of [1440, 900]) {
    const screen = { width, height: 1400, deviceScaleFactor: 1, mobile: false };
    await tab.send("Emulation.setDeviceMetricsOverride", screen);
    const found = await tab.run(figures), struck = [];
    assert.deepEqual([found.length, found[4].text, found[20].text], [30, "2.8", "20.3"]);
    for (const { text, clip } of found) {
      if (await picture(tab, clip, "visible") !== await picture(tab, clip, "hidden")) struck.push(text);
    }
    assert.deepEqual(struck, [], `A curve runs through ${struck}, in a window ${width} px wide.`);
  }
});
