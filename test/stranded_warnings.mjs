#!/usr/bin/env node
// Takes a picture of each "Could be stranded" with and without the boats' lines, to see that none
// shows through its words.
import assert from "node:assert/strict";
import { withTab } from "./helpers/chromium.mjs";
import { struckThrough, wordsOf } from "./helpers/pictures.mjs";

await withTab(process.env.SITE, async tab => {
  await tab.load();

  // Under this bulletin, Kittiwake crosses Alpha's warning on its way to fetch Charlie.
  for (const button of ["forecast", "Use the Sunday 12:00 bulletin"]) await tab.click(button);
  await tab.until("document.querySelectorAll('.visit .stranded').length === 3");
  for (const width of [1440, 1024]) {
    await tab.resize(width, 1400);
    const struck = await struckThrough(tab, await wordsOf(tab, ".visit .stranded"), ".lines");
    assert.deepEqual(struck, [], `A line shows through ${JSON.stringify(struck)}, at ${width} px wide.`);
  }
});
