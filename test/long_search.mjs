#!/usr/bin/env node
// The built page, while it runs a search that would take far longer than this test does.
import assert from "node:assert/strict";
import { setTimeout as sleep } from "node:timers/promises";
import { withPage } from "./chromium.mjs";

const ivy = { name: "Ivy", born: "2 May 2017", birthplace: "Leeds" };
const nan = { name: "Nan", born: "1935", birthplace: "Cork" };
const events = [
  { id: 1, title: "The regatta", when: "1950", place: "Cork" },
  { id: 2, title: "The eclipse", when: "1 June 2025" },
];

function familyOf(people) {
  return { people: people.map((person, id) => ({ id, ...person })), events };
}

// The story needs three journeys in 2024, and either aunt could make any one of them.
function group(at) {
  const [a, b] = [`A${at}`, `B${at}`];
  const moves = ["Leeds", a, b, "Cork", a].map((place) => ({ place, when: "2024" }));
  const aunt = { name: `Aunt ${at}`, born: "1960", birthplace: b, moves };
  const uncles = [a, b].map((town) => ({ name: `Uncle ${town}`, born: "1960", birthplace: town }));
  return [...uncles, aunt, aunt];
}

function tangle(groups) {
  return familyOf([ivy, nan, ...Array.from({ length: groups }, (_, at) => group(at)).flat()]);
}

// The child is plainly out of reach, but it takes as long to rule out a cousin beyond the tangle.
function falseBearer(groups) {
  const moves = ["Bray", "Ayr", "Bray", "Ayr", "Bray", "Ayr", "Leeds"]
    .map((place, at) => ({ place, when: `${1970 + at}` }));
  const cousin = { name: "Cousin", born: "1960", birthplace: "Ayr", moves };
  const relatives = tangle(groups).people.slice(1).map(({ id, ...person }) => person);
  return familyOf([{ ...ivy, birthplace: "York" }, cousin, ...relatives]);
}

// Nothing is tangled, but each teller has many homes to choose from, and all of them are needed.
function relay(tellers) {
  const town = (at) => at === 0 ? "Cork" : at === tellers ? "Leeds" : `Town ${at}`;
  return familyOf([ivy, nan, ...Array.from({ length: tellers }, (_, at) => ({
    name: `Teller ${at}`,
    born: "1960",
    birthplace: town(at),
    moves: Array.from({ length: 12 }, (_, move) => ({ place: town(at + 1 - move % 2), when: "2024" })),
  }))]);
}

async function checkStillLooking(page, people) {
  await page.shows(".headline", "Still looking…");
  assert.equal((await page.texts(".life")).length, people);
  assert.deepEqual(await page.texts(".teller, .knot"), []);
  await page.goTo("1999");
}

async function openFile(page, family) {
  await page.click("More");
  await page.click("Open a file");
  await page.shows("dialog h2", "Open a file");
  await page.run((text) => {
    const [field, chosen] = [document.querySelector("input[type=file]"), new DataTransfer()];
    chosen.items.add(new File([text], "family.json"));
    field.files = chosen.files;
    field.dispatchEvent(new Event("change", { bubbles: true }));
  }, JSON.stringify(family));
}

await withPage(async (page) => {
  await page.openSaved(tangle(2));
  await page.shows(".headline", "Nobody here could have carried it to you");

  await openFile(page, tangle(20));
  await checkStillLooking(page, 82);
  await page.click("Undo");
  await page.shows(".headline", "Nobody here could have carried it to you");
  assert.equal((await page.texts(".life")).length, 10);

  // Each way that a search can be slow, with about as many people as are allowed.
  for (const family of [tangle(20), tangle(37), falseBearer(36), relay(148)]) {
    await page.openSaved(family);
    await checkStillLooking(page, family.people.length);
    await page.reload();
    await checkStillLooking(page, family.people.length);
    const searchers = await page.workers();
    assert.notDeepEqual(searchers, []);
    await page.click("The eclipse");
    await page.shows(".headline", "You could remember this yourself");
    await page.until("the search to stop", async () =>
      !(await page.workers()).some((it) => searchers.includes(it)));
  }

  // An answer that comes late is shown, and what was said of the search goes.
  await page.openSaved(relay(40));
  await page.until("a chain", async () => (await page.texts(".teller")).length === 42);
  assert.match((await page.texts(".headline")).join(), /^41 tellers[^…]*$/);

  page.refusesWorkers = true;
  await page.openSaved(tangle(2));
  await page.shows(".headline", "The search couldn’t be run");
  await sleep(1000);
  assert.deepEqual(await page.texts(".headline, .teller"), ["The search couldn’t be run"]);

  // A quick question needs no worker, and going back to the other tries again.
  await page.click("The eclipse");
  await page.shows(".headline", "You could remember this yourself");
  page.refusesWorkers = false;
  await page.click("The regatta");
  await page.shows(".headline", "Nobody here could have carried it to you");
});
