#!/usr/bin/env node
// Prints the built page to PDF, and reads back what's on each sheet.
import assert from "node:assert/strict";
import { withPage } from "./chromium.mjs";
import { marksIn } from "./pdf.mjs";

const [letter, a4] = [{ paperWidth: 8.5, paperHeight: 11 }, { paperWidth: 8.27, paperHeight: 11.69 }];
const papers = {
  "Letter": letter,
  "Letter, sideways": { ...letter, landscape: true },
  "A4": a4,
  "A4, sideways": { ...a4, landscape: true },
};

const ivy = { id: 0, name: "Ivy", born: "2 May 2017", birthplace: "Town 1" };
const cousin = (id, year) => ({ id, name: `Cousin ${id}`, born: `${year}`, birthplace: `Town ${id}` });
const middle = (mark) => (mark.top + mark.bottom) / 2;

async function open(page, family) {
  await page.openSaved(family);
  await page.shows(".teller strong", "Ivy");
  await page.run(() => {
    const field = document.querySelector(".moment input");
    field.value = "1 July 2020";
    field.dispatchEvent(new Event("change", { bubbles: true }));
  });

  await page.shows(".flag", "2020");
}

// The marks on the timeline, which ends where the story's title starts.
async function print(page, paper) {
  const marks = marksIn(Buffer.from((await page.send("Page.printToPDF", paper)).data, "base64"));
  const title = marks.find((it) => it.text === "The parade");
  return marks.filter((it) => it.sheet < title.sheet || (it.sheet === title.sheet && it.top < title.top));
}

// A name has its relation under it, so it's a little above the middle of its row.
function rowOf(name, marks) {
  const label = marks.find((it) => it.text === name);
  assert(label && !label.isCut, `${name} is missing or cut.`);
  return { sheet: label.sheet, y: middle(label) + 7 };
}

function textsIn(row, marks) {
  const level = marks.filter((it) => it.sheet === row.sheet && Math.abs(middle(it) - row.y) < 3);
  return level.filter((it) => it.kind === "text" && !it.isCut).map((it) => it.text);
}

await withPage(async (page) => {
  const people = [ivy, ...Array.from({ length: 59 }, (_, at) => cousin(at + 1, 1951 + at))];
  await open(page, { people, events: [{ id: 1, title: "The parade", when: "1969" }] });
  for (const [title, paper] of Object.entries(papers)) {
    console.log(`60 people on ${title}`);
    const marks = await print(page, paper), beside = (name) => textsIn(rowOf(name, marks), marks).sort();
    for (const { name } of people) rowOf(name, marks);
    assert.deepEqual(beside("Cousin 56"), ["13–14", "Town 56"]);
    assert.deepEqual(beside("Cousin 59"), ["10–11", "Town 59"]);
    assert(beside("Ivy").includes("3"));
  }
});
