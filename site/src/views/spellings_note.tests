import random
import test_tabs { css }
import ../helpers {
  add_event, christmas, died, family_of, ivy, kin, open_person, open_saved, store_family,
}
import ../rules/family { Family, GetTogether, Person }
import ../rules/places { Places }
import ./town_helpers { born_in, note_in, outcome, outcome_for }

with test_tabs

test "a note gives two spellings that were taken as different places, until that's put right" {
  tab = open_saved(born_in("Cork, Co. Cork", "Cork, County Cork"))
  expect outcome(tab) == "lost"
  expect note_in(tab) == [
    "“Cork” is typed in more than one way. We took these as 2 different places:",
    "“Cork, County Cork”",
    "“Cork, Co. Cork”",
  ]

  expect tab.has_text(css(".spellings"), "really one town, type them just the same way")
  open_person(tab, "Ivy")
  tab.type("Birthplace", "Cork, Co. Cork")
  tab.click("Save")
  tab.click("The story")
  expect outcome(tab) == "told" and tab.count(css(".spellings")) == 0
}

test "a note gives two spellings that were taken as one place, and its advice parts them" {
  tab = open_saved(born_in("Boston, Mass.", "Boston, England"))
  expect outcome(tab) == "told"
  expect note_in(tab) == [
    "“Boston” is typed in more than one way. We took these as one place:",
    "“Boston, England” and “Boston, Mass.”, which count as the same",
  ]

  expect tab.has_text(css(".spellings"), "really two towns, give each its county and its country")
  expect outcome_for("Boston, Mass., USA", "Boston, Lincs., England").0 == "lost"
}

test "Leeds, Alabama parts Leeds from Leeds, England, and every story says so" {
  tab = open_saved(born_in("Leeds, England", "Leeds"))
  add_event(tab, "The parade", "1980", "Leeds, Alabama")
  for title in ["The parade", "The fair"] {
    tab.click(title)
    expect outcome(tab) == "lost"
    expect note_in(tab) == [
      "“Leeds” is typed in more than one way. We took these as 3 different places:",
      "“Leeds”",
      "“Leeds, England”",
      "“Leeds, Alabama”",
    ]
  }
}

test "the note on spellings is there when leaving out guesses leaves no chain" {
  var family = born_in("Boston, Mass.", "Boston, England")
  family.people[1].death = died("2022")
  tab = open_saved(family)
  tab.click("Leave out guesses")
  expect tab.is_visible("No chain is sure") and note_in(tab).size == 2
}

test "the last name that the page knows gives the country, and the note is there either way" {
  for (nana, child, expected) in [
    ("Annville, Lebanon, Pennsylvania", "Annville, USA", "told"),
    ("Athens, Georgia", "Athens, USA", "told"),
    ("Bray, Wicklow", "Bray, Éire", "told"),
    ("Annville, Lebanon, Pennsylvania", "Annville, Lebanon", "lost"),
    ("Belfast, UK", "Belfast, Ireland", "lost"),
  ] {
    (seen, note) = outcome_for(nana, child)
    quoted = note.filter(line => not line.contains("We took these")).flat_map(quoted_in)
    expect (child, seen, quoted) == (child, expected, [child, nana])
  }
}

// A model with no parsing. Each town and each ending has a number, and a bare name's ending is 0.
data Spelling { text: Text, town: Int, ending: Int }

const spellings: List<Spelling> = [
  ("St John's", 1, 0), ("St John’s,", 1, 0), ("St John's, Canada", 1, 1),
  ("st  john’s ,CANADA", 1, 1), ("St John's, Antigua", 1, 2), ("St John's, Nfld", 1, 3),
  ("Leeds", 2, 0), ("Leeds, UK", 2, 1), ("Leeds, United Kingdom", 2, 2),
  ("Leeds, Yorkshire, UK", 2, 3), ("Leeds, Alabama", 2, 4),
  ("Hull, UK", 3, 1), (", UK", 4, 0), (", Canada", 5, 0), ("", 6, 0),
].map(((text, town, ending)) => Spelling { text, town, ending })

// The places are in every kind of field, in the order that the page goes through them.
fn family_in(places: [Text]) -> Family {
  people = [
    Person { ..ivy, birthplace: places[0] },
    kin("Nana", "1955", birthplace: places[1], moves: [(places[2], "1980")]),
  ]

  get_together = GetTogether { ..christmas(guests: [0, 1]), place: places[4] }
  Family { ..family_of(people, "May 1970", places[3]), get_togethers: [get_together] }
}

test "the note has each spelling of each name with two endings, grouped just as they were matched" {
  set_time_limit(120s)
  tab = open_saved(family_of([ivy], "1970", ""))
  var rng = random.new(1), note_count = 0
  for _ in 0..100 {
    typed = List.filled_by(5, _ => spellings[rng.below(spellings.size)])
    family = family_in(typed.map(it => it.text))
    places = Places.of(family)
    var expected = Map<Size?, List<Text>>()
    for at, spelling in typed {
      endings =
        Set.of(typed.filter(it => it.town == spelling.town and it.ending > 0).map(it => it.ending))
      is_new = not typed[..at].any(it => it.town == spelling.town and it.ending == spelling.ending)
      if endings.size > 1 and is_new {
        expected.get_or_insert(places.find(spelling.text), [])
          .push(spelling.text.replace("  ", " "))
      }
    }

    store_family(tab, family)
    shown = tab.texts(css(".story .namesakes li")).map(quoted_in)
    expect (typed, shown.sorted()) == (typed, expected.values().sorted())
    if not shown.is_empty() { note_count += 1 }
  }

  expect 30 < note_count < 90
}

fn quoted_in(line: Text) -> List<Text> {
  line.split_text("“").list()[1..].map(rest => Text(rest.cut_text("”").0))
}
