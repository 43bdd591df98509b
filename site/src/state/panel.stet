// What the panel beside the timeline shows.
import ../rules/album { Relative }
import ../rules/meetings { Meeting, all_meetings_of }
import ./library
import ./telling

pub table Tab | label: Str {
  story       | "The story"
  alive       | "Who was alive"
  person      | "Who met whom"
}

pub var tab = Tab.story
var person_id: Int? = none

pub live person: Relative? = library.album.relatives.first_where(it => it.id == @person_id)
  else library.album.relatives.first()

pub live meetings: List<Meeting> = if @person is some(chosen) {
  all_meetings_of(chosen.index, library.album.lives, telling.memory_age)
} else {
  []
}

// The timeline dims those who have no part in what the panel shows.
pub live featured: List<Size>? = match @tab {
  :story => telling.chain?.people()
  :alive => none
  :person => @person.map(chosen => [chosen.index] + @meetings.map(it => it.other))
}

pub fn select(tab: Tab) { @tab = tab }

pub fn show_person(id: Int) { (@tab, @person_id) = (:person, id) }

pub fn show_event(id: Int) {
  @tab = :story
  telling.choose(id)
}
