// Days as numbers, and stretches of them.
import time

part proofs/calendar

// Every month is given 31 numbers, and a short month leaves its last few unused. Days still compare
// in the right order, and a birthday always comes exactly one `year_length` after the last.
pub const month_length = 31
pub const year_length = 372

pub const last_day = 11_000 * year_length
pub type Day = Int where 0 <= it <= last_day

const month_names: List<Text> = [
  "January", "February", "March", "April", "May", "June", "July", "August", "September", "October",
  "November", "December",
]

pub fn day_of(year: Int, month: Int, day: Int) -> Day {
  year * year_length + (month - 1) * month_length + day - 1
}

pub fn day_from(date: time.Date) -> Day { day_of(date.year, date.month, date.day) }
pub fn year_of(day: Day) -> Int { day / year_length }
pub fn month_of(day: Day) -> Int { day % year_length / month_length + 1 }
pub fn month_name(month: Int) -> Text { month_names[month - 1] }

// Reads a month's name, or its first three letters or more, in lower case.
pub fn read_month(word: Str) -> Int? {
  if word.size < 3 { return none }
  1 + (try month_names.find_where(name => name.lower_ascii().starts_with(word)))
}

pub fn last_of_month(year: Int, month: Int) -> Day {
  day_of(year, month, time.days_in_month(year, month))
}

// The number is that of a day on the calendar.
pub spec fn is_real(day: Int) -> Bool {
  opaque
  0 <= day <= last_day and day % month_length < time.days_in_month(year_of(day), month_of(day))
}

// Moves an unused number, such as 30 February's, back to the last day of its month.
pub fn real_day(day: Day) -> Day {
  claim is_real(result) and result <= day and (result == day) == is_real(day)

  min(day, last_of_month(year_of(day), month_of(day)))
}

pub fn day_text(day: Day) -> Text {
  "{real_day(day) % month_length + 1} {month_name(month_of(day))} {year_of(day)}"
}

// The number of birthdays that someone has had.
pub fn age_on(day: Day, born: Day) -> Int {
  require born <= day
  claim result * year_length <= day - born < (result + 1) * year_length

  (day - born) / year_length
}

// The days from `first` to `last`, including both.
pub data Span { first: Day, last: Day } where first <= last

pub fn Span.on(day: Day) -> Span { Span { first: day, last: day } }
pub fn Span.has(self, day: Int) -> Bool { @first <= day <= @last }
pub fn Span.middle(self) -> Day { (@first + @last) / 2 }
pub fn Span.length(self) -> Int { @last - @first + 1 }
pub spec fn Span.has_real_ends(self) -> Bool { is_real(@first) and is_real(@last) }
pub fn Span.is_one_day(self) -> Bool { @first == @last }

// This span neither starts nor ends after the other one does.
pub fn Span.leads(self, later: Span) -> Bool { @first <= later.first and @last <= later.last }

// A real day to stand for them all. The exact middle is often New Year's Eve, which is the one day
// when a year of birth gives a single age, so this takes the 1st of July, or else the day after the
// middle.
pub fn Span.typical_day(self) -> Day {
  claim @has(result) and if is_real(@last) { is_real(result) }

  july = day_of(year_of(@middle()), 7, 1)
  if @has(july) and @length() > month_length { return july }

  // A span starts on an unused number if it waits for a 29 February birthday, which is then in
  // March.
  day = real_day(min(@middle() + 1, @last))
  if day >= @first { day } else { min(day - day % month_length + month_length, @last) }
}

pub fn span_between(first: Int, last: Int) -> Span? {
  if first > last { return none }
  Span { first, last }
}

// Such as "1931–1950", or "1931" if it's all in one year.
pub fn Span.years_text(self) -> Text {
  (first, last) = (year_of(@first), year_of(@last))
  if first == last { "{first}" } else { "{first}–{last}" }
}

expect day_text(day_of(1912, 4, 11)) == "11 April 1912"
expect day_text(day_of(1900, 2, 31)) == "28 February 1900"
expect day_text(day_of(2000, 2, 31)) == "29 February 2000"
expect age_on(day_of(2021, 3, 13), day_of(2016, 3, 14)) == 4
expect age_on(day_of(2021, 3, 14), day_of(2016, 3, 14)) == 5
expect age_on(day_of(2021, 2, 28), day_of(2016, 2, 29)) == 4
expect age_on(day_of(2021, 3, 1), day_of(2016, 2, 29)) == 5

expect Span { first: day_of(1763, 12, 31), last: day_of(1764, 1, 1) }.typical_day()
  == day_of(1764, 1, 1)
