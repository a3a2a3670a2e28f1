#!/usr/bin/env node
// Clicks and drags bars in a window where selecting one brings up the page's scroll bar, which
// shifts the timeline under the pointer. A page test's scroll bars take up no room.
import assert from "node:assert/strict";
import { withTab } from "./helpers/chromium.mjs";

const pitchRamLeak = "#bar-3", converterDropOff = "[data-visit='1'] .transfer";

const element = selector => `document.querySelector(${JSON.stringify(selector)})`;
const boxOf = (tab, selector) => tab.run(`${element(selector)}.getBoundingClientRect().toJSON()`);
const scrollBarWidth = tab => tab.run("innerWidth - document.documentElement.clientWidth");

async function openMonday(tab, width, height) {
  await tab.resize(width, height);
  await tab.load();
  await tab.click("day-monday");
}

// Presses the middle of an element, moves by so many pixels, and lets go.
async function pull(tab, selector, right, down) {
  const box = await boxOf(tab, selector);
  const from = { x: Math.round(box.x + box.width / 2), y: Math.round(box.y + box.height / 2) };
  const to = { x: from.x + right, y: from.y + down };
  for (const [type, point] of [["mousePressed", from], ["mouseMoved", to], ["mouseReleased", to]]) {
    await tab.send("Input.dispatchMouseEvent", { type, ...point, button: "left", clickCount: 1 });
    await tab.settle();
  }
}

// The selected visit, how Monday stands, and whether there's anything to undo.
function outcome(tab) {
  return tab.run(`[
    ${element(".bar[aria-pressed=true]")}?.ariaLabel,
    ${element("#day-monday .status")}.textContent,
    !${element("[aria-label=Undo]")}.disabled,
  ]`);
}

const untouched = ["B1 Pitch ram leak, Delta, 09:00–14:00", "Issued", false];

await withTab(process.env.SITE, async tab => {
  await openMonday(tab, 1920, 950);
  assert.equal(await scrollBarWidth(tab), 0, "The page should fit until a visit is selected.");
  await pull(tab, pitchRamLeak, 0, 1);
  assert(await scrollBarWidth(tab) > 0, "Selecting should bring up a scroll bar that takes up room.");
  assert.deepEqual(await outcome(tab), untouched);

  await openMonday(tab, 1920, 950);
  await pull(tab, converterDropOff, 0, 1);
  assert.deepEqual(await outcome(tab), ["A2 Converter fault, Bravo, 08:00–12:00", "Issued", false]);
  await tab.click("Lost generation");
  assert.equal(await tab.run(`${element("td b")}.textContent`), "1107.4 MWh");

  await openMonday(tab, 1440, 900);
  await pull(tab, pitchRamLeak, 3, 0);
  assert.deepEqual(await outcome(tab), untouched);

  await openMonday(tab, 1920, 950);
  await pull(tab, pitchRamLeak, (await boxOf(tab, "#rows")).width / 16, 0);
  assert.deepEqual(await outcome(tab), ["B1 Pitch ram leak, Delta, 10:00–15:00", "Issue again", true]);
  await tab.click("Undo");
  assert.deepEqual(await outcome(tab), untouched);
});
