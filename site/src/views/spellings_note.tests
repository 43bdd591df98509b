import random
import test_tabs { css }
import ../helpers { christmas, family_of, ivy, kin, open_saved, store_family }
import ../rules/family { Family, GetTogether, Person }
import ../rules/places { Places }

with test_tabs

// A model with no parsing. Each town and each ending has a number, and a bare name's ending is 0.
data Spelling { text: Text, town: Int, ending: Int }

const spellings: List<Spelling> = [
  ("St John's", 1, 0), ("St John’s,", 1, 0), ("St John's, Canada", 1, 1),
  ("st  john’s ,CANADA", 1, 1), ("St John's, Antigua", 1, 2), ("St John's, Nfld", 1, 3),
  ("Leeds", 2, 0), ("Leeds, UK", 2, 1), ("Leeds, United Kingdom", 2, 2),
  ("Leeds, Yorkshire, UK", 2, 3), ("Leeds, Alabama", 2, 4),
  ("Hull, UK", 3, 1), (", UK", 4, 0), (", Canada", 5, 0), ("", 6, 0),
].map(((text, town, ending)) => Spelling { text, town, ending })

// The places are in every kind of field, in the order that the page goes through them.
fn family_in(places: [Text]) -> Family {
  people = [
    Person { ..ivy, birthplace: places[0] },
    kin("Nana", "1955", birthplace: places[1], moves: [(places[2], "1980")]),
  ]

  party = GetTogether { ..christmas(guests: [0, 1]), place: places[4] }
  Family { ..family_of(people, "May 1970", places[3]), get_togethers: [party] }
}

test "the note has each spelling of each name with two endings, grouped just as they were matched" {
  set_time_limit(120s)
  tab = open_saved(family_of([ivy], "1970", ""))
  var rng = random.new(1), note_count = 0
  for _ in 0..100 {
    typed = List.filled_by(5, _ => spellings[rng.below(spellings.size)])
    family = family_in(typed.map(it => it.text))
    places = Places.of(family)
    var expected = Map<Size?, List<Text>>()
    for at, spelling in typed {
      endings =
        Set.of(typed.filter(it => it.town == spelling.town and it.ending > 0).map(it => it.ending))
      is_new = not typed[..at].any(it => it.town == spelling.town and it.ending == spelling.ending)
      if endings.size > 1 and is_new {
        expected.get_or_insert(places.find(spelling.text), [])
          .push(spelling.text.replace("  ", " "))
      }
    }

    store_family(tab, family)
    shown = tab.texts(css(".story .namesakes li")).map(quoted_in)
    expect (typed, shown.sorted()) == (typed, expected.values().sorted())
    if not shown.is_empty() { note_count += 1 }
  }

  expect 30 < note_count < 90
}

fn quoted_in(line: Text) -> List<Text> {
  line.split_text("“").list()[1..].map(rest => Text(rest.cut_text("”").0))
}
