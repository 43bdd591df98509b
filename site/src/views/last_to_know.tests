// Who is named as the last to know a lost story.
import test_tabs { css }
import ../helpers { died, family_of, ivy, kin, open_saved }
import ../rules/family { Person }

with test_tabs

const nana = kin("Nana", "1955", birthplace: "Hull")
const elsie = kin("Elsie", "1931", birthplace: "York", moves: [("Hull", "1935")], death: :unknown)
const elsie_of_hull = kin("Elsie", "1931", birthplace: "Hull", death: died("about 2024"))

fn expect_last(relatives: List<Person>, name: Str) {
  people = [Person { ..ivy, birthplace: "Reading" }].list() + relatives
  tab = open_saved(family_of(people, "May 1941", "Hull"))
  expect tab.is_visible("Nobody here could have carried it to you")
  expect tab.has_text(css(".story"), "The last person who could have known it is {name} in Hull.")
  tab.close()
}

test "someone living is named as the last to know, before anyone who has died, however late" {
  for gone in [elsie, elsie_of_hull] {
    expect_last([nana, gone], "Nana")
    expect_last([gone, nana], "Nana")
  }
}

test "someone who has died is named as the last to know, if nobody living could know the story" {
  expect_last([elsie], "Elsie")
  expect_last([Person { ..nana, birthplace: "Ayr" }, elsie_of_hull], "Elsie")
}
