// Adding an event, or changing one.
import ../rules/entries { EventEntry }
import ../rules/family { Event }
import ../state/library
import ../state/panel
import ./entry_form { EntryForm, form_status }
import ./form_parts { PlaceField, TextField }

pub view EventForm(id: Int?) {
  var shown: Event? = if id is some(saved) { library.family.event(saved) } else { none }
  var entry = @shown.map(EventEntry.of) else EventEntry {}
  live status = form_status()

  live title = if id is none { "Add an event" } else { "Change this event" }

  <EntryForm
    title={@title}
    status={@status}
    removable={@shown}
    on.save={@status.submit(() => panel.show_event(library.save_event(@shown, @entry)))}
    on.remove={@status.submit(() => library.remove_event(value))}
  >
    <TextField
      label="What happened"
      field={:name}
      text={edit @entry.title}
      problem={@status.problem}
      placeholder="A flood, a wedding, a comet…"
      autofocus
    />
    <div class="pair">
      <TextField
        label="When"
        field={:when}
        text={edit @entry.when}
        problem={@status.problem}
        placeholder="about 1931"
      />
      if not @entry.is_everywhere {
        <PlaceField
          label="Where"
          field={:place}
          text={edit @entry.place}
          places={library.album.lives.places.names()}
          problem={@status.problem}
        />
      }
    </div>
    <label>
      <input type="checkbox" checked={edit @entry.is_everywhere}/>"It was known everywhere"
    </label>
  </EntryForm>
}
