#!/usr/bin/env node
// Prints the built page to PDF, and reads back what's on each sheet.
import assert from "node:assert/strict";
import { withPage } from "./chromium.mjs";
import { marksIn } from "./pdf.mjs";

const [letter, a4] = [{ paperWidth: 8.5, paperHeight: 11 }, { paperWidth: 8.27, paperHeight: 11.69 }];
const papers = {
  "Letter": letter,
  "Letter, sideways": { ...letter, landscape: true },
  "A4": a4,
  "A4, sideways": { ...a4, landscape: true },
};

const [threadColor, paperColor, stripesColor] = ["195,51,26", "255,253,247", "0,0,0"];
const ivy = { id: 0, name: "Ivy", born: "2 May 2017", birthplace: "Town 1" };
const cousin = (id, year) => ({ id, name: `Cousin ${id}`, born: `${year}`, birthplace: `Town ${id}` });
const middle = (mark) => (mark.top + mark.bottom) / 2;

async function open(page, family) {
  await page.openSaved(family);
  await page.shows(".teller strong", "Ivy");
  await page.goTo("1 July 2020");
}

// The marks on the timeline, which ends where the story's title starts.
async function print(page, paper) {
  const marks = marksIn(Buffer.from((await page.send("Page.printToPDF", paper)).data, "base64"));
  const title = marks.find((it) => it.text === "The parade");
  return marks.filter((it) => it.sheet < title.sheet || (it.sheet === title.sheet && it.top < title.top));
}

// A name has its relation under it, so it's a little above the middle of its row.
function rowOf(name, marks) {
  const label = marks.find((it) => it.text === name);
  assert(label && !label.isCut, `${name} is missing or cut.`);
  return { sheet: label.sheet, y: middle(label) + 7 };
}

function textsIn(row, marks) {
  const level = marks.filter((it) => it.sheet === row.sheet && Math.abs(middle(it) - row.y) < 3);
  return level.filter((it) => it.kind === "text" && !it.isCut).map((it) => it.text);
}

const isNear = (a, b) => Math.abs(a - b) < 2;

// Returns each person's bar. The people are all living, and are in order of birth.
function checkRows(people, marks) {
  const bars = marks
    .filter((it) => it.kind === "fill" && isNear(it.bottom - it.top, 18) && !it.isCut)
    .filter((it) => ![threadColor, paperColor, stripesColor].includes(it.color))
    .sort((a, b) => a.sheet - b.sheet || a.top - b.top);

  assert.equal(bars.length, people.length, "A bar is missing or cut.");
  assert.deepEqual(marks.filter((it) => it.text && it.isCut).map((it) => it.text), []);
  for (const [at, { name, born }] of people.entries()) {
    const row = rowOf(name, marks), age = name === "Ivy" ? "3" : `${2019 - born}–${2020 - born}`;
    assert(bars[at].sheet === row.sheet && isNear(middle(bars[at]), row.y), `${name} isn't by the bar.`);
    assert(textsIn(row, marks).includes(age), `${name} isn't by the age ${age}.`);
  }

  return bars;
}

// The thread runs along the foot of its tellers' bars and no others, and drops from each to the next.
function checkThread(chain, bars, marks) {
  const thread = marks.filter((it) => it.kind === "stroke" && it.color === threadColor);
  const across = (y, bar) => thread.filter((it) => it.sheet === bar.sheet && it.top < y && y < it.bottom);
  const runs = bars.map((bar) => across(bar.bottom, bar)
    .find((it) => it.bottom - it.top < 4 && it.right - it.left > 3.1));
  assert.deepEqual(runs.map(Boolean), bars.map((_, row) => chain.includes(row)));

  for (const [at, teller] of chain.slice(0, -1).entries()) {
    const listener = chain[at + 1], x = runs[teller].right;
    assert(isNear(runs[listener].left + 3, x), `Handover ${at + 1} has a gap.`);
    for (let row = Math.min(teller, listener); row <= Math.max(teller, listener); row++) {
      const drops = across(bars[row].bottom, bars[row]).filter((it) => it.right - it.left < 3.1);
      assert(drops.some((it) => isNear(it.right, x)), `Handover ${at + 1} misses row ${row}.`);
    }

    const { sheet, top, bottom } = bars[teller];
    const numbers = marks.filter((it) => it.text === `${at + 1}` && it.sheet === sheet);
    assert(numbers.some((it) => top < it.top && it.top < bottom + 7), `Number ${at + 1} is adrift.`);
  }
}

// The story goes by get-togethers through each row near the first sheet's end, and then down, up
// and down again across the sheets. `chain` has its rows.
function familyOf(size) {
  const cousins = Array.from({ length: size - 1 }, (_, at) => cousin(at + 2, 1910 + Math.floor(at * 2 / 3)));
  const rows = [...cousins, ivy];
  const nearEnd = Array.from({ length: 17 }, (_, at) => 13 + at).filter((row) => row < size - 2);
  const chain = [...nearEnd, size - 2, 3, size - 1];
  const get_togethers = chain.slice(1).map((row, at) => ({
    id: at,
    name: `Visit ${at}`,
    place: "York",
    when: `1 June ${2024 - 2 * (chain.length - 2 - at)}`,
    guests: [rows[chain[at]].id, rows[row].id],
  }));

  const events = [{ id: 1, title: "The parade", when: "1 June 1950", place: rows[chain[0]].birthplace }];
  return { rows, chain, family: { people: [ivy, ...cousins], events, get_togethers } };
}

await withPage(async (page) => {
  const people = [ivy, ...Array.from({ length: 59 }, (_, at) => cousin(at + 1, 1951 + at))];
  await open(page, { people, events: [{ id: 1, title: "The parade", when: "1969" }] });
  for (const [title, paper] of Object.entries(papers)) {
    console.log(`60 people on ${title}`);
    const marks = await print(page, paper), beside = (name) => textsIn(rowOf(name, marks), marks).sort();
    for (const { name } of people) rowOf(name, marks);
    assert.deepEqual(beside("Cousin 56"), ["13–14", "Town 56"]);
    assert.deepEqual(beside("Cousin 59"), ["10–11", "Town 59"]);
    assert(beside("Ivy").includes("3"));
  }

  // Other margins move the ends of the sheets to other parts of a row.
  const margins = [0.3, 0.38, 0.46, 0.54].map((inches) => [
    `Letter, with a top margin of ${inches}`,
    { ...letter, marginTop: inches },
  ]);

  for (const size of [17, 26, 40, 150]) {
    const { rows, chain, family } = familyOf(size);
    await open(page, family);
    assert.deepEqual(await page.texts(".teller strong"), chain.map((row) => rows[row].name));
    for (const [title, paper] of [...Object.entries(papers), ...(size === 40 ? margins : [])]) {
      console.log(`${size} people on ${title}`);
      const marks = await print(page, paper);
      checkThread(chain, checkRows(rows, marks), marks);
    }
  }

  // This stands in for the print dialog, which a script can't press Print in.
  const pieces = () => page.run(() => document.querySelectorAll(".thread-piece").length);
  await page.until("the screen's thread", async () => await pieces() === 0);
  await page.run(() => window.print = () => {
    dispatchEvent(new Event("beforeprint"));
    window.printedPieces = document.querySelectorAll(".thread-piece").length;
    dispatchEvent(new Event("afterprint"));
  });

  await page.click("More");
  await page.click("Print");
  await page.until("the menu to print each row's thread", () => page.run(() => window.printedPieces === 150));
  await page.until("the screen's thread", async () => await pieces() === 0);
});
