#!/usr/bin/env node
// Prints the sailing sheets to PDF, and reads back each page. A page test can turn on the print
// styles, but doesn't split the page into sheets of paper.
import assert from "node:assert/strict";
import { withTab } from "./helpers/chromium.mjs";
import { pagesOf } from "./helpers/pdf.mjs";

const paperSizes = {
  A4: { paperWidth: 8.27, paperHeight: 11.69 },
  Letter: { paperWidth: 8.5, paperHeight: 11 },
};

// A PDF has no spaces between cells or lines, and the styles put some text in capitals.
const squashed = text => text.replace(/\s/g, "").toLowerCase();
const shows = (page, text) => squashed(page.text).includes(squashed(text));

function expectOn(page, texts) {
  for (const text of texts) assert(shows(page, text), `"${text}" isn't on the page: ${page.text}`);
}

async function print(tab, size) {
  await tab.until("document.querySelector('.paper td, .stand-down')");
  const { data } = await tab.send("Page.printToPDF", size);
  return pagesOf(Buffer.from(data, "base64"));
}

const rowsOnScreen = (tab, boat) =>
  tab.run(`[...document.querySelectorAll(".paper.${boat} tbody tr")].map(row => row.innerText)`);

async function openExample(tab) {
  await tab.load();
  await tab.run("localStorage.clear()");
  await tab.load();
  for (const button of ["Sailing sheets", "day-thursday", "Issue Thursday"]) await tab.click(button);
}

// Kittiwake takes all four teams to A1 and back, this many times over.
async function openBusyMonday(tab, rounds) {
  await openExample(tab);
  const week = JSON.parse(await tab.run("localStorage.week"));
  const [like] = week.plan.visits.splice(0), job = week.plan.jobs[0];
  for (let round = 0; round < rounds; round++) {
    ["alpha", "bravo", "charlie", "delta"].forEach((team, turn) => {
      const id = round * 4 + turn, from = 8 * 60 + round * 180 + turn * 20;
      week.plan.visits.push({ ...like, id, job, team, hours: { from, to: from + 80 } });
    });
  }

  await tab.run(`localStorage.week = ${JSON.stringify(JSON.stringify(week))}`);
  await tab.load();
  for (const button of ["Sailing sheets", "day-monday"]) await tab.click(button);
}

const tests = {
  async "each boat has a page of its own, with all its rows"(tab, size) {
    await openExample(tab);
    const pages = await print(tab, size), [kittiwake, fulmar] = pages;
    assert.equal(pages.length, 2);
    expectOn(kittiwake, ["Kittiwake Thursday 15 April 2027 Issued Revision 1", "above 1.50 m"]);
    expectOn(kittiwake, ["08:45 A4 Drop off Alpha", ...await rowsOnScreen(tab, "kittiwake")]);
    expectOn(fulmar, ["Fulmar Thursday 15 April 2027 Issued Revision 1", "above 1.75 m"]);
    expectOn(fulmar, ["14:30 C2 Pick up Charlie", ...await rowsOnScreen(tab, "fulmar")]);
  },

  async "a withdrawn sheet says so, and nothing else on the screen is printed"(tab, size) {
    await openExample(tab);
    for (const button of ["forecast", "Use the Sunday 15:00 bulletin"]) await tab.click(button);
    const unwanted =
      ["Lost generation", "Mon 12", "Before it sails", "Print a draft", "Approval is withdrawn"];
    for (const text of unwanted) await tab.until(`document.body.textContent.includes("${text}")`);

    const pages = await print(tab, size);
    assert.equal(pages.length, 2);
    for (const page of pages) {
      expectOn(page, ["Withdrawn Not for sailing"]);
      assert.deepEqual(["Issued", ...unwanted].filter(text => shows(page, text)), []);
    }
  },

  async "each boat that's told to stay in harbour has a page of its own"(tab, size) {
    await openBusyMonday(tab, 0);
    await tab.click("Issue Monday");
    const pages = await print(tab, size);
    assert.equal(pages.length, 2);
    expectOn(pages[0], ["Kittiwake Monday 12 April 2027 Issued Revision 2", "Moira Flett"]);
    expectOn(pages[1], ["Fulmar Monday 12 April 2027 Issued Revision 2", "Anders Holm"]);
    for (const page of pages) {
      expectOn(page, ["Stay in harbour. This replaces every earlier sheet for this day."]);
      expectOn(page, ["Marine coordinator Master Date and time"]);
    }
  },

  async "four teams on one boat fit one page, with the signatures"(tab, size) {
    await openBusyMonday(tab, 1);
    const pages = await print(tab, size);
    assert.equal(pages.length, 1);
    expectOn(pages[0], ["Yusuf Kaya", "Marine coordinator Master Date and time"]);
  },

  async "a long sheet loses no row, and each page has its boat, day and stamp"(tab, size) {
    await openBusyMonday(tab, 3);
    const pages = await print(tab, size), rows = await rowsOnScreen(tab, "kittiwake");
    assert.equal(pages.length, 2);
    assert.equal(rows.length, 26 + 12);
    assert.deepEqual(rows.filter(row => pages.filter(page => shows(page, row)).length !== 1), []);
    for (const page of pages) expectOn(page, ["Kittiwake Monday 12 April 2027 Draft Not for sailing"]);
    expectOn(pages[1], ["Standing orders", "Marine coordinator Master Date and time"]);
  },

  async "dark mode prints in the same inks"(tab, size) {
    const inks = {};
    await openExample(tab);
    for (const value of ["dark", "light"]) {
      const features = [{ name: "prefers-color-scheme", value }];
      await tab.send("Emulation.setEmulatedMedia", { features });
      inks[value] = (await print(tab, size))[0].inks;
    }

    assert(inks.light.size > 1);
    assert.deepEqual(inks.dark, inks.light);
  },
};

await withTab(process.env.SITE, async tab => {
  for (const [paper, size] of Object.entries(paperSizes)) {
    for (const [title, test] of Object.entries(tests)) {
      await test(tab, size).catch(error => {
        console.error(`Failed on ${paper}: ${title}\n${error.message}\n`);
        process.exitCode = 1;
      });
    }
  }
});
