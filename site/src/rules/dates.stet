// Dates as families know them, which is often only roughly.
import time
import ./calendar { Span, day_of }

part proofs/dates

// "About 1890" stands for any day from this many years before 1890 to this many after.
pub const about_years = 3

pub type Year = Int where 1000 <= it <= 9999
pub type Month = Int where 1 <= it <= 12

pub data Exact { year: Year, month: Month, day: Int }
  where 1 <= day <= time.days_in_month(year, month)

pub type When = about(Year) | year(Year) | month(Year, Month) | day(Exact)

// All the days that the date could mean.
pub fn When.span(self) -> Span {
  claim result.has_real_ends()

  match self {
    :about(year) => whole_years(year - about_years, year + about_years)
    :year(year) => whole_years(year, year)
    :month(year, month) => Span {
      first: day_of(year, month, 1),
      last: calendar.last_of_month(year, month),
    }
    :day(Exact { year, month, day }) => Span.on(day_of(year, month, day))
  }
}

fn whole_years(first: Int, last: Int) -> Span {
  Span { first: day_of(first, 1, 1), last: day_of(last, 12, 31) }
}

pub When is Shown, FromText {
  misfit = "must be a date such as 1931, about 1931 or 14 March 1931"

  fn text(self) -> Text {
    match self {
      :about(year) => "about {year}"
      :year(year) => "{year}"
      :month(year, month) => "{calendar.month_name(month)} {year}"
      :day(Exact { year, month, day }) => "{day} {calendar.month_name(month)} {year}"
    }
  }

  fn read(text: Str) -> When? { read_date(text) }
}

// Dates such as 3/4/1931 aren't read, since they mean different days in different countries.
pub fn read_date(text: Str) -> When? {
  if time.Date.parse(text.trim()) is some(date) {
    return exact(try Year.of(date.year), date.month, date.day)
  }

  spaced = text.lower_ascii().replace(",", " ").replace(".", " ").replace("~", "about ")
  match spaced.replace("?", " ?").words().list() {
    [year] => :year(try read_year(year))
    ["about" | "around" | "abt" | "circa" | "ca" | "c", year] | [year, "?"] =>
      :about(try read_year(year))
    [month, year] => :month(try read_year(year), try calendar.read_month(month))
    [first, second, year] => {
      (day, month) = if first[0].is_digit() { (first, second) } else { (second, first) }
      exact(try read_year(year), try calendar.read_month(month), try read_day(day))
    }
    else => none
  }
}

fn exact(year: Year, month: Month, day: Int) -> When? {
  _ = try time.Date.of(year, month, day)
  :day(Exact { year, month, day })
}

fn read_year(word: Str) -> Year? { Year.of(try word.to_int()) }

fn read_day(word: Str) -> Int? {
  for ending in ["st", "nd", "rd", "th"] {
    if word.strip_suffix(ending) is some(number) { return number.to_int() }
  }

  word.to_int()
}
