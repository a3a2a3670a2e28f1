#!/usr/bin/env node
// Takes a picture of each figure of waves and wind with and without the curves, to see that none
// runs through it.
import assert from "node:assert/strict";
import { withTab } from "./helpers/chromium.mjs";
import { struckThrough, wordsOf } from "./helpers/pictures.mjs";

const storm = `
  2027-04-13 00:00, 1, 8
  2027-04-13 06:00, 1.4, 12
  2027-04-13 12:00, 3.5, 22
  2027-04-13 18:00, 5.5, 30
  2027-04-14 00:00, 6, 32`;

async function type(tab, selector, text) {
  await tab.until(`document.querySelector("${selector}")`);
  await tab.run(`{
    const field = document.querySelector("${selector}");
    field.value = ${JSON.stringify(text)};
    field.dispatchEvent(new Event("input", { bubbles: true }));
  }`);
}

await withTab(process.env.SITE, async tab => {
  await tab.load();
  await tab.click("forecast");
  await type(tab, "#own-forecast input", "Storm");
  await type(tab, "#forecast-lines", storm);
  await tab.click("Use this forecast");
  await tab.until("!document.querySelector('dialog')");

  // A trial's curves are thicker, and cross other figures.
  await type(tab, "#early", "2");
  await tab.until("document.querySelectorAll('polyline.early').length === 2");
  for (const width of [1440, 900]) {
    await tab.resize(width, 1400);
    const figures = await wordsOf(tab, ".reading");
    assert.deepEqual([figures.length, figures[4].text, figures[20].text], [30, "2.8", "20.3"]);
    const struck = await struckThrough(tab, figures, "#waves polyline, #wind polyline");
    assert.deepEqual(struck, [], `A curve runs through ${JSON.stringify(struck)}, at ${width} px wide.`);
  }
});
