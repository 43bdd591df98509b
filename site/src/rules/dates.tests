fn reads_as(text: Str) -> Text {
  date = read_date(text) else return "nothing"
  "{calendar.day_text(date.span().first)} to {calendar.day_text(date.span().last)}"
}

expect reads_as(" 1931 ") == "1 January 1931 to 31 December 1931"
expect reads_as("feb 1932") == "1 February 1932 to 29 February 1932"

test "a guess reaches three years each way" {
  text = each("about 1931", "About 1931", "c. 1931", "c.1931", "~1931", "1931?", "around 1931")
  expect reads_as(text) == "1 January 1928 to 31 December 1934"
}

test "a whole date can be written in several ways" {
  text = each("3 March 1931", "March 3, 1931", "3rd mar 1931", "1931-03-03", "Mar. 3rd 1931")
  expect reads_as(text) == "3 March 1931 to 3 March 1931"
}

test "what isn't a date, or could be two, isn't read" {
  text =
    each("", "31", "19311", "3/4/1931", "29 February 1900", "0 May 1931", "ju 1931", "long ago")
  expect reads_as(text) == "nothing"
}

test "a date reads back as it's printed" (date: When) { expect read_date("{date}") == date }

test "any text can be tried as a date" (text: Text) { _ = read_date(text) }
