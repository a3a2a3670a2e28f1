// Compares pictures of the page, since a page test can't read pixels.
import assert from "node:assert/strict";

// The words that each element begins with, and their box on the page.
export function wordsOf(tab, selector) {
  return tab.run(`[...document.querySelectorAll(${JSON.stringify(selector)})].map(element => {
    const words = document.createRange();
    words.selectNode(document.createTreeWalker(element, NodeFilter.SHOW_TEXT).nextNode());
    const { x, y, width, height } = words.getBoundingClientRect();
    return { text: words.toString(), box: { x: x + scrollX, y: y + scrollY, width, height } };
  })`);
}

async function picture(tab, box, lines, visibility) {
  const count = await tab.run(`{
    const found = document.querySelectorAll(${JSON.stringify(lines)});
    for (const line of found) line.style.visibility = "${visibility}";
    found.length;
  }`);
  assert(count > 0, `Nothing matches ${lines}.`);
  return (await tab.send("Page.captureScreenshot", { clip: { ...box, scale: 1 } })).data;
}

// Those of the words that look different once the elements that match `lines` are hidden.
export async function struckThrough(tab, words, lines) {
  const struck = [];
  for (const it of words) {
    const withLines = await picture(tab, it.box, lines, "visible");
    if (withLines !== await picture(tab, it.box, lines, "hidden")) struck.push(it);
  }
  return struck;
}
