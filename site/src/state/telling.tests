// Searches that are left to a worker. Here one always takes 10 ms, so test/long_search.mjs has
// those that are slow or can't be run.
import test_tabs { BrowserTab, css, open_tab, wait }
import ../rules/family { Family }
import ../rules/tangles { couriers, family_with }
import ../helpers { add_event, go_to, names, open_saved, store_family }

with test_tabs

const lost = "Nobody here could have carried it to you"
const told = "4 tellers could have carried it to you, across 76–77 years"

// The story needs three journeys, so three couriers can carry it and two can't.
fn tangle(count: Size) -> Family { family_with(couriers(count, 3)) }

fn headlines(tab: BrowserTab) -> List<Text> { tab.texts(css(".story .headline")) }
fn shows_no_chain(tab: BrowserTab) -> Bool { tab.count(css(".teller, .thread, .knot")) == 0 }

test "nothing is said of a story until its answer comes, if that's soon" {
  tab = open_saved(tangle(3))
  expect headlines(tab) == [] and shows_no_chain(tab) and names(tab).size == 7
  always(() => headlines(tab) == [] or headlines(tab) == [told], () => wait(2s))
  expect headlines(tab) == [told] and tab.count(css(".thread")) == 1
}

type Change = family | event | memory_age

fn make(tab: BrowserTab, change: Change) {
  match change {
    // Another tab takes a courier away.
    :family => store_family(tab, tangle(2))
    :event => add_event(tab, "The gale", "2026", "Cork")
    :memory_age => tab.type("Remembers from age", "11")
  }
}

test "an answer is never shown once its question has changed" {
  tab = open_saved(tangle(3))

  // The change comes before the first answer, or after it.
  is_answered = each(false, true)
  wait(if is_answered { 1s } else { 5ms })
  expect headlines(tab).has(told) == is_answered
  make(tab, each(Change.all))
  always(() => shows_no_chain(tab) and headlines(tab).all(it => it == lost), () => wait(2s))
  expect headlines(tab) == [lost]
}

test "the other family is answered at once, and an answer that was found is kept for its own" {
  tab = open_saved(tangle(3))
  tab.click("Invented family")
  always(() => tab.has_text(css(".headline"), "3 tellers"), () => wait(2s))
  tab.click("My family")
  wait(1s)
  tab.click("Invented family")
  tab.click("My family")
  expect headlines(tab) == [told]
}

test "the cursor goes to the witness's day when that's known, unless it has been moved" {
  var family = tangle(3)
  family.people[1].born = :year(1947)
  family.events[0].when = :about(1950)
  tab = open_saved(family)
  expect tab.texts(css(".flag")) == ["1950"]
  is_moved = each(false, true)
  if is_moved { go_to(tab, "1999") }
  expect shows_no_chain(tab)
  wait(1s)
  expect tab.value("Cursor’s date") == if is_moved { "1 July 1999" } else { "1 July 1952" }
}
