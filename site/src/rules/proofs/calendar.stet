// Why ages that are worked out from numbered days are the real ones.
part of calendar

// Ages go up on birthdays, just as they do on a real calendar.
pub proof fn ages_follow_birthdays(born: time.Date, now: time.Date) {
  require 0 <= born.year and now.year <= 9999 and born.year <= now.year
  require day_from(born) <= day_from(now)

  spec has_had_birthday =
    now.month > born.month or (now.month == born.month and now.day >= born.day)
  claim age_on(day_from(now), day_from(born))
    == now.year - born.year - (if has_had_birthday { 0 } else { 1 })
}
