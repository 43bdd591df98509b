// Why a date's span can stand for the date.
part of dates

// A day of the real calendar is in a date's span just when the date could mean it.
pub proof fn spans_are_what_dates_mean(when: When, date: time.Date) {
  require 0 <= date.year <= 9999
  claim when.span().has(calendar.day_from(date)) == match when {
    :about(year) => year - 3 <= date.year <= year + 3
    :year(year) => date.year == year
    :month(year, month) => date.year == year and date.month == month
    :day(Exact { year, month, day }) =>
      date.year == year and date.month == month and date.day == day
  }
}
