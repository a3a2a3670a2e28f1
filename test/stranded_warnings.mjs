#!/usr/bin/env node
// Takes a picture of each "Could be stranded" with and without the boats' lines, to see that none
// shows through its words. A page test can't read pixels.
import assert from "node:assert/strict";
import { withTab } from "./paper/chromium.mjs";

const boxesOfWords = `[...document.querySelectorAll(".visit .stranded")].map(warning => {
  const words = document.createRange();
  words.selectNode(document.createTreeWalker(warning, NodeFilter.SHOW_TEXT).nextNode());
  const { x, y, width, height } = words.getBoundingClientRect();
  return { x: x + scrollX, y: y + scrollY, width, height, scale: 1 };
})`;

async function picture(tab, clip, lines) {
  await tab.run(`document.querySelector(".lines").style.visibility = "${lines}"`);
  return (await tab.send("Page.captureScreenshot", { clip })).data;
}

await withTab(process.env.SITE, async tab => {
  await tab.load();

  // Under this bulletin, Kittiwake crosses Alpha's warning on its way to fetch Charlie.
  for (const button of ["forecast", "Use the Sunday 12:00 bulletin"]) await tab.click(button);
  await tab.until("document.querySelectorAll('.visit .stranded').length === 3");
  for (const width of [1440, 1024]) {
    const screen = { width, height: 1400, deviceScaleFactor: 1, mobile: false };
    await tab.send("Emulation.setDeviceMetricsOverride", screen);
    for (const clip of await tab.run(boxesOfWords)) {
      const isClear = await picture(tab, clip, "visible") === await picture(tab, clip, "hidden");
      assert(isClear, `A line shows at ${JSON.stringify(clip)}, in a window ${width} px wide.`);
    }
  }
});
