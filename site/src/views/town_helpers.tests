// What the tests of places share.
import test_tabs { BrowserTab, css }
import ../helpers { family_of, four_generations, ivy, kin, open_saved, story_in }
import ../rules/family { Family, Person }

// The story gets to Ivy only if the place that Nana moved to is the one where Mum was born.
pub fn with_nana_in(place: Str, mum_born_in: Str = "Leeds") -> Family {
  var family = four_generations([])
  family.people[1].birthplace = mum_born_in
  family.people[2].moves[0].place = place
  family
}

// Nana and Ivy have each always lived in one place, and the story needs those to be one town.
pub fn born_in(nana: Str, child: Str) -> Family {
  people = [Person { ..ivy, birthplace: child }, kin("Nana", "1955", birthplace: nana)]
  family_of(people, "May 1970", nana)
}

// "told" is only for a chain from Nana to Ivy that has no mark.
pub fn outcome(tab: BrowserTab) -> Text {
  if tab.is_visible("Nobody here could have carried it to you") { return "lost" }
  story = story_in(tab)
  if story is ["Nana", years, "Ivy"] and years.ends_with(", 2022–2027") { return "told" }
  story.join(" / ")
}

pub fn outcome_for(nana: Str, child: Str) -> (Text, List<Text>) {
  tab = open_saved(born_in(nana, child))
  seen = (outcome(tab), note_in(tab))
  tab.close()
  seen
}

// What the note under the story says of each name, with a line for each place.
pub fn note_in(tab: BrowserTab) -> List<Text> { tab.texts(css(".story .namesakes :is(p, li)")) }

pub fn expect_each(expected: Str, pairs: List<(Text, Text)>) {
  for (nana, child) in pairs {
    expect (nana, child, outcome_for(nana, child).0) == (nana, child, expected)
  }
}
