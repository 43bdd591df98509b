#!/usr/bin/env node
// The built page, with as many homes as are allowed, spelled in the ways that are slowest to match.
import assert from "node:assert/strict";
import { withPage } from "./chromium.mjs";

const homeCount = 150 * 13;

// Each has the nth home's place as it's typed, and how many different names the bars then show.
const ways = {
  "no commas": [(n) => `Town ${n}`, homeCount],
  "every town spelled twice": [(n) => `Town ${n % 975}${n < 975 ? ", Kent, England" : ""}`, 975],
  "one name in many counties": [(n) => n % 2 ? `Newton, Shire ${n}, England` : "Newton", 976],
};

function family(placeOf) {
  const people = Array.from({ length: 150 }, (_, id) => ({
    id,
    name: `Cousin ${id}`,
    born: "1900",
    birthplace: placeOf(id * 13),
    moves: Array.from({ length: 12 }, (_, at) => ({
      place: placeOf(id * 13 + at + 1),
      when: `${1908 + at * 8}`,
    })),
    death: { on: "2005" },
  }));

  return { people, events: [{ id: 1, title: "The comet", when: "May 1910" }] };
}

await withPage(async (page) => {
  for (const [way, [placeOf, nameCount]] of Object.entries(ways)) {
    const start = Date.now();
    const names = () =>
      page.run(() => [...document.querySelectorAll(".place")].map((it) => it.textContent));

    await page.openSaved(family(placeOf));
    await page.until("the bars", async () => (await names()).includes(placeOf(homeCount - 1)));
    console.log(`Drawn, with ${way}: ${Date.now() - start} ms`);
    assert.equal(new Set(await names()).size, nameCount);
    await page.shows(".headline", "You could remember this yourself");
    console.log(`Story told: ${Date.now() - start} ms`);
  }
});
