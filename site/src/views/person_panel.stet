// One person, and everyone they could have met.
import icons { Icon }
import ../rules/meetings { Meeting }
import ../rules/wording
import ../state/forms
import ../state/library
import ../state/panel
import ../state/telling
import ../state/viewing
import ./bars { Stretch, color_of }

pub view PersonPanel() {
  person = panel.person else return

  <article class="person">
    <header>
      <hgroup>
        <h2>{person.name}</h2>
        <p class="relation">
          {person.relation}
          if not person.route.is_empty() { ": your {person.route}" }
        </p>
        <p class="dates">{person.dates}</p>
      </hgroup>
      <button class="small" on.click={forms.open(:person(person.id))}>
        <Icon name={icons.pencil}/>"Change"
      </button>
    </header>
    <p class="headline">{count_text()}</p>
    <ul class="meetings">
      for at, meeting in panel.meetings key at { <MeetingRow id={person.id} meeting={meeting}/> }
    </ul>
    <p class="aside">
      "Two people count if they lived in the same place, or were at the same get-together, when both were at least {telling.memory_age}. "
      "Pick any name on the timeline to see whom they could have met."
    </p>
  </article>
}

fn count_text() -> Text {
  count = Set.of(panel.meetings.map(it => it.other)).size
  if count == 0 { return "Couldn’t remember meeting anyone here" }
  "Could have met {count.with_noun("person", "people")} here"
}

view MeetingRow(id: Int, meeting: Meeting) {
  other = library.album.relatives.get(meeting.other) else return

  <li>
    <button
      class="meeting plain"
      on.click={viewing.visit(meeting.years, meeting.day, [other.id, id])}
    >
      <span class="swatch" data-color={color_of(meeting.place)}></span>
      <span>
        <strong>{other.name}</strong>
        " "
        <small>
          {wording.meeting_text(library.album, meeting.gathering, meeting.place, meeting.years)}
        </small>
      </span>
      if meeting.is_guess { <span class="guess">" " <b>"Guess"</b></span> }
      <Icon name={icons.zoom_in}/>
    </button>
  </li>
}

// On the timeline, this outlines the years of one life that were shared with the chosen person.
pub view MeetingMarks(person: Size) {
  for at, meeting in panel.meetings.filter(it => it.other == person) key at {
    <Stretch days={meeting.years} class="met" class.is-guess={meeting.is_guess}/>
  }
}
