import ../helpers { christmas, died, four_generations, today, wedding }
import ./calendar { day_text }

fn times_for(get_together: GetTogether, family: Family = four_generations([])) -> List<Text> {
  Gathering.of(get_together, none, family, today).times.spans.map(it => {
    if it.is_one_day() { day_text(it.first) } else { "{day_text(it.first)} to {day_text(it.last)}" }
  })
}

test "a yearly get-together is on its day, in its month or at any time, up to its last year" {
  expect times_for(christmas(when: "25 December 2025")) == ["25 December 2025", "25 December 2026"]
  expect times_for(GetTogether { ..christmas(when: "February 2019"), repeat: :until(2020) })
    == ["1 February 2019 to 28 February 2019", "1 February 2020 to 29 February 2020"]
  expect times_for(christmas(when: "29 February 2024"))
    == ["29 February 2024", "1 March 2025", "1 March 2026", "1 March 2027"]
}

test "after its first time, a yearly get-together counts only once its whole date has come" {
  expect times_for(christmas(when: "2026")) == ["1 January 2026 to 31 December 2026"]
  expect times_for(christmas(when: "March 2026")) == ["1 March 2026 to 31 March 2026"]
  expect times_for(christmas(when: "February 2026")).size == 2
  expect times_for(christmas(when: "2027")) == ["1 January 2027 to 1 March 2027"]
}

test "a one-off is on the days that suit its guests, and no later than today" {
  expect times_for(wedding(when: "2017")) == ["2 May 2017 to 31 December 2017"]
  expect times_for(
    wedding(when: "2022"),
    family: four_generations([], elsie_died: died("March 2022")),
  ) == ["1 January 2022 to 31 March 2022"]
  expect times_for(wedding(when: "about 2026"), family: four_generations([], elsie_died: :unknown))
    == ["1 January 2023 to 1 March 2027"]
  expect times_for(wedding(when: "2026")).is_empty()
}
