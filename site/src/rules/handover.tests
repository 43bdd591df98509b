import ./calendar { day_of }
import ./dates { When }

fn year(number: Int) -> Span { When.year(number).span() }
fn summer(number: Int) -> Int { day_of(number, 7, 1) }

fn lifelong(person: Size, place: Size?, born: Int, died: Int) -> Stay {
  Stay {
    person,
    home: 0,
    is_last: true,
    place,
    born: year(born),
    died: year(died),
    arrived: year(born),
    left: year(died),
  }
}

fn puzzle_of(stays: List<Stay>, reading: Reading) -> Puzzle {
  Puzzle { stays, news: News { when: year(1870), place: 0 }, listener: 1, memory_age: 5, reading }
}

fn can_tell(listener: Stay, when: Int, reading: Reading, heard: Int = 1870) -> Bool {
  puzzle_of([lifelong(0, 0, 1850, 1920), listener], reading).is_handover(
    Step { told_in: 0, heard_in: 0, day: summer(heard) },
    Step { told_in: 0, heard_in: 1, day: summer(when) },
  )
}

test "a handover needs both alive, together and old enough, after the teller heard" {
  girl = lifelong(1, 0, 1900, 1990)
  years = [1904, 1905, 1906, 1919, 1920, 1921]
  expect years.filter(it => can_tell(girl, it, :hopeful)) == [1905, 1906, 1919, 1920]
  expect years.filter(it => can_tell(girl, it, :certain)) == [1906, 1919]
  expect not can_tell(girl, 1910, :hopeful, heard: 1911)
  expect not can_tell(lifelong(1, 1, 1900, 1990), 1910, :hopeful)
}

test "two people whose places aren't known aren't taken to be together" {
  puzzle = puzzle_of([lifelong(0, none, 1850, 1920), lifelong(1, none, 1900, 1990)], :hopeful)
  before = Step { told_in: 0, heard_in: 0, day: summer(1870) }
  expect not puzzle.is_handover(before, Step { told_in: 0, heard_in: 1, day: summer(1910) })
}

test "a witness has to be there and old enough when it happens, and not only later" {
  later = Step { told_in: 0, heard_in: 0, day: summer(1880) }
  expect puzzle_of([lifelong(0, 0, 1864, 1920)], :certain).is_witness(later)
  expect puzzle_of([lifelong(0, 0, 1865, 1920)], :hopeful).is_witness(later)
  expect not puzzle_of([lifelong(0, 0, 1865, 1920)], :certain).is_witness(later)
  expect not puzzle_of([lifelong(0, 0, 1866, 1920)], :hopeful).is_witness(later)
  expect not puzzle_of([lifelong(0, 1, 1850, 1920)], :hopeful).is_witness(later)

  newcomer = Stay { ..lifelong(0, 0, 1850, 1920), home: 1, arrived: year(1871) }
  expect not puzzle_of([newcomer], :hopeful).is_witness(later)
}
