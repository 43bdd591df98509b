#!/usr/bin/env node
// The built page, with as many people and get-togethers as are allowed, and everyone at every one.
import assert from "node:assert/strict";
import { withPage } from "./chromium.mjs";

// A generation is born every 25 years, and nobody lives with anybody else.
function person(id, moveCount) {
  const born = 2017 - Math.ceil(id / 30) * 25;
  const moves = Array.from({ length: id ? moveCount : 0 }, (_, at) => ({
    place: `Town ${id}-${at}`,
    when: `${born + 10 + at}`,
  }));

  const death = born < 1950 ? { on: `${born + 60}` } : "living";
  return { id, name: `Guest ${id}`, born: `${born}`, birthplace: `Town ${id}`, moves, death };
}

function crowd(moveCount) {
  const people = Array.from({ length: 150 }, (_, id) => person(id, moveCount));
  const get_togethers = Array.from({ length: 30 }, (_, id) => ({
    id,
    name: `Party ${id}`,
    place: "Leeds",
    when: ["1900", "June 1900", `${id} May 1900`][id % 3],
    repeat: "still_going",
    guests: people.map((it) => it.id),
  }));

  return { people, get_togethers, events: [{ id: 1, title: "The comet", when: "May 1910" }] };
}

await withPage(async (page) => {
  let last = Date.now();
  const lap = (what) => console.log(`${what}: ${-last + (last = Date.now())} ms`);
  const count = (css) => page.run((css) => document.querySelectorAll(css).length, css);

  for (const moveCount of [0, 12]) {
    await page.openSaved(crowd(moveCount));
    await page.until("the bars", async () => await count(".yearly") === 150 * 30);
    lap(`Drawn, with ${moveCount} moves each`);
    await page.goTo("1999");
    lap("Cursor moved");

    // The story goes from 1892's generation to 1942's, to one that is still alive, to the child.
    await page.until("a chain", async () => await count(".teller") === 4);
    assert.equal(await count(".tellers .guess"), 0);
    lap("Story told");

    await page.run(() => document.querySelector(".get-togethers button").click());
    await page.until("the guests", async () => await count(".multi-select .chip") === 150);
    await page.type("#field-name", "The feast");
    await page.click("Save");
    await page.until("the new name", async () =>
      (await page.texts(".get-togethers")).join().includes("The feast"));
    lap("Form saved");

    // The two generations before the child are still alive.
    await page.click("Who met whom");
    await page.until("the meetings", async () => await count(".meeting") === 60 * 30);
    lap("Meetings listed");
  }
});
