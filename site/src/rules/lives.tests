import ../helpers { christmas, date, died, four_generations, today, wedding }
import ./calendar { day_of, day_text }
import ./dates { When }
import ./family { Death, Move, Tie }

fn life_for(person: Person) -> Life { Lives.of(Family { people: [person] }, today).lives[0] }
fn text_of(span: Span) -> Text { "{day_text(span.first)} to {day_text(span.last)}" }

test "a year of birth gives two ages, until the year's last day" {
  ada = life_for(Person { id: 1, name: "Ada", born: :year(1900), death: :on(:year(1950)) })
  expect ada.ages(day_of(1912, 4, 11)).text() == "11–12"
  expect ada.ages(day_of(1912, 1, 1)).text() == "11–12"
  expect ada.ages(day_of(1912, 12, 31)).text() == "12"
  expect ada.ages(day_of(1900, 6, 1)).text() == "0"
  expect [1899, 1900, 1901, 1949, 1950, 1951].map(year => ada.presence(day_of(year, 6, 1)).name)
    == ["unborn", "maybe", "alive", "alive", "maybe", "gone"]
}

test "a move narrows a guessed birth, and leaves two places for its year" {
  moves = [Move { place: "Cork", when: :year(1891) }, Move { place: " galway", when: :year(1900) }]
  ada = life_for(Person { id: 1, name: "Ada", born: :about(1890), birthplace: "Galway", moves })
  expect text_of(ada.born) == "1 January 1887 to 31 December 1891"
  expect ada.homes.map(home => home.place else 9) == [0, 1, 0]
  expect ada.places_on(day_of(1899, 6, 1)) == [some(1)]
  expect ada.places_on(day_of(1900, 6, 1)) == [some(1), some(0)]
}

test "a baby of this year has been born by today" {
  baby = life_for(Person { id: 1, name: "Bo", born: :year(2027) })
  expect baby.presence(today) == :alive
  expect baby.homes[0].place is none
}

test "an unknown death comes after the last sign of life, and by the age of 100" {
  ada = Person { id: 1, name: "Ada", born: :year(1850), death: :unknown }
  expect text_of(life_for(ada).died) == "1 January 1850 to 31 December 1950"
  expect text_of(life_for(Person { ..ada, born: :year(1990) }).died)
    == "1 January 1990 to 1 March 2027"

  moved = Person { ..ada, moves: [Move { place: "Cork", when: :year(1953) }] }
  expect text_of(life_for(moved).died) == "1 January 1953 to 31 December 1953"

  son = Person { id: 2, name: "Cy", born: :year(1880), tie: Tie { role: :son, to: 1 } }
  expect text_of(Lives.of(Family { people: [ada, son] }, today).lives[0].died)
    == "1 January 1879 to 31 December 1950"
}

test "a one-off narrows its guests' births and deaths, and nobody else's" {
  var family = four_generations([wedding(when: "about 2018")], elsie_died: died("about 2016"))
  family.people[0].born = date("about 2020")
  family.people[2].death = died("about 2016")
  [ivy, _, nana, elsie] = Lives.of(family, today).lives else panic("there are four")
  expect text_of(ivy.born) == "1 January 2017 to 31 December 2019"
  expect text_of(elsie.died) == "1 January 2017 to 31 December 2019"
  expect text_of(nana.died) == "1 January 2013 to 31 December 2019"
}

test "a one-off bounds an unknown death as a move does, and a yearly one doesn't" {
  var family = four_generations([wedding()], elsie_died: :unknown)
  expect text_of(Lives.of(family, today).lives[3].died) == "1 June 2023 to 1 March 2027"
  family.people[3].born = date("1920")
  expect text_of(Lives.of(family, today).lives[3].died) == "1 June 2023 to 30 June 2023"
  family.get_togethers = [christmas(guests: [0, 3])]
  expect text_of(Lives.of(family, today).lives[3].died) == "1 January 1920 to 31 December 2020"
}

test "any family has lives, even one whose dates make no sense" (family: Family) {
  expect Lives.of(family, today).lives.size == family.people.size
}

test "no date of a life starts or ends after the next one" (family: Family) {
  for life in Lives.of(family, today).lives {
    for home in life.homes {
      spans = [life.born, home.arrived, home.left, life.died]
      for days in [spans.map(it => it.first), spans.map(it => it.last)] {
        expect days == days.sorted()
      }
    }
  }
}

type Blur = exact | month | year | about(Int)

// What a family might remember of a day. A guess is up to three years out.
fn blurred(day: Day, blur: Blur) -> When {
  (year, month) = (calendar.year_of(day), calendar.month_of(day))
  match blur {
    :exact => dates.read_date(day_text(day)) else panic("a day reads back")
    :month => :month(year, month)
    :year => :year(year)
    :about(error) => :about(year + error % 4)
  }
}

test "narrowing never rules out the day that something really happened" (
  birth: Blur,
  later: List<(u8, Blur)>,
) {
  var real: List<Day> = [day_of(1900, 6, 15)], moves = List<Move>()
  for (gap, blur) in later[..min(later.size, 8)] {
    real.push(calendar.real_day(real[real.size - 1] + Int(gap) * 4))
    moves.push(Move { place: "Cork", when: blurred(real[real.size - 1], blur) })
  }

  death: Death = if moves.pop() is some(last) { :on(last.when) } else { :unknown }
  life = life_for(Person { id: 1, name: "Ada", born: blurred(real[0], birth), moves, death })
  spans = life.homes.map(home => home.arrived) + [life.died]
  for at, day in real { expect spans[at].has(day) }
}
