import test_tabs { BrowserTab, css, open_tab }
import ../helpers {
  christmas, describe, describe_get_together, died, four_generations, get_togethers_in, go_to,
  open_get_together, open_person, open_saved, refusal, remove_relative, story_in, wedding,
}
import ../rules/family { GetTogether }

with test_tabs

fn guests(tab: BrowserTab) -> List<Text> {
  tab.texts(css(".multi-select .chip")).map(chip => chip.replace(" ×", ""))
}

test "a get-together can be added, changed and removed, and lasts through a reload" {
  tab = open_saved(four_generations([]))
  describe_get_together(tab, "The picnic", "June 2020", ["Ivy", "els"])
  tab.click("Save")
  tab.reload()
  expect get_togethers_in(tab) == ["2020 The picnic"]

  open_get_together(tab, "The picnic")
  expect guests(tab) == ["Ivy", "Elsie"] and tab.value("When") == "June 2020"
  tab.type("How often", "Every year, up to a last year")
  tab.type("Last year", "2024")
  tab.click("Save")
  expect get_togethers_in(tab) == ["2020–2024 The picnic"]

  open_get_together(tab, "The picnic")
  expect tab.value("Last year") == "2024"
  tab.click("Remove")
  expect get_togethers_in(tab).is_empty()
  tab.click("Undo")
  expect get_togethers_in(tab) == ["2020–2024 The picnic"]
}

test "the form refuses one guest, a date to come, and years that make no sense" {
  tab = open_saved(four_generations([]))
  describe_get_together(tab, "The picnic", "2028", ["Ivy"])
  expect refusal(tab) == "Pick two or more guests." and tab.is_focused("Guests")
  tab.type("Guests", "Mum")
  tab.press("enter")
  tab.type("Where", "")
  tab.type("How often", "Every year, up to a last year")
  expect refusal(tab) == "Type a year such as 1998."
  tab.type("Last year", "1989")
  expect refusal(tab) == "Say where it was held."
  tab.type("Where", "York")
  tab.type("First held", "2028")
  expect refusal(tab) == "That date hasn’t come yet."
  tab.type("First held", "about 1990")
  expect refusal(tab)
    == "A yearly get-together starts on a day, a month or a year, without “about”."
  tab.type("First held", "1990")
  expect refusal(tab) == "That’s before the first year." and tab.is_focused("Last year")
  tab.type("Last year", "2028")
  expect refusal(tab) == "That year hasn’t come yet."

  // Ivy wasn't born until long after, which only matters to a one-off.
  tab.type("Last year", "1990")
  expect refusal(tab) is none and get_togethers_in(tab) == ["1990 The picnic"]
}

test "a one-off is refused if a guest had died, and so is a death that would cause that" {
  tab = open_saved(four_generations([], elsie_died: died("2020")))
  describe_get_together(tab, "Kate’s wedding", "June 2023", ["Ivy", "Mum", "Elsie"])
  expect refusal(tab) == "No day suits all the guests. Elsie had already died."
  tab.close()

  other = open_saved(four_generations([wedding()]))
  open_person(other, "Elsie")
  other.type("Died", "2020")
  missed = "No day would suit all the guests at “Kate’s wedding”. Elsie had already died."
  expect refusal(other) == missed
  other.type("Is the", "friend")
  other.type("Of", "Ivy")
  expect refusal(other) == missed and other.is_focused("Died")
  other.type("Died", "2023")
  expect refusal(other) is none
}

test "someone who's removed is off every list, so a newcomer doesn't take their place" {
  tab = open_saved(four_generations([wedding(), christmas(guests: [0, 3])]))
  remove_relative(tab, "Elsie")
  describe(tab, "Pat", "friend", "Ivy", "1930", "Hull")
  tab.click("Save")
  tab.click("The story")
  open_get_together(tab, "wedding")
  expect guests(tab) == ["Ivy", "Mum"]
  tab.click("Cancel")
  open_get_together(tab, "Christmas")
  expect guests(tab) == ["Ivy"]
}

test "Undo puts someone who was removed back on their guest lists" {
  tab = open_saved(four_generations([wedding()]))
  remove_relative(tab, "Elsie")
  tab.click("The story")
  expect story_in(tab).is_empty()
  tab.click("Undo")
  expect story_in(tab) == ["Elsie", "Kate’s wedding, York, 2023", "Ivy"]
}

test "a form isn't saved over another tab's change, or as a 31st get-together" {
  tab = open_saved(
    four_generations(
      List.filled_by(28, id => GetTogether { ..christmas(), id: id + 2 }) + [wedding()]
    )
  )
  other = open_tab("/")
  open_get_together(tab, "wedding")
  open_get_together(other, "wedding")
  other.type("When", "2022")
  other.click("Save")
  expect refusal(tab)
    == "This was changed or removed after you opened it. Press Cancel, and look again."
  tab.click("Cancel")

  for each_tab in [tab, other] {
    describe_get_together(each_tab, "The picnic", "2020", ["Ivy", "Mum"])
  }

  other.click("Save")
  expect other.is_disabled("30 get-togethers is the most")
  expect refusal(tab) == "There’s no room for another get-together in this family."
}

test "a guest who's removed in another tab isn't saved as whoever gets their id" {
  tab = open_saved(four_generations([]))
  describe_get_together(tab, "The picnic", "2020", ["Ivy", "Elsie"])
  other = open_tab("/")
  remove_relative(other, "Elsie")
  describe(other, "Pat", "friend", "Ivy", "1930", "Hull")
  other.click("Save")
  expect refusal(tab)
    == "A guest was changed or removed after you opened this. Press Cancel, and look again."
  expect get_togethers_in(tab).is_empty()
}

test "a one-off shows that a guest was alive, and a yearly get-together doesn't" {
  tab = open_saved(four_generations([wedding()], elsie_died: :unknown))
  tab.click("Who was alive")
  go_to(tab, "1 January 2020")
  expect tab.texts(css(".roll-call td"))[1] == "88–89"
  go_to(tab, "1 January 2024")
  expect tab.texts(css(".roll-call td"))[1] == "92–93 if alive"
  tab.close()

  other = open_saved(four_generations([christmas(guests: [0, 1, 2, 3])], elsie_died: :unknown))
  other.click("Who was alive")
  go_to(other, "1 January 2020")
  expect other.texts(css(".roll-call td"))[1] == "88–89 if alive"
}
