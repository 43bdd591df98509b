// Adding an event, or changing one.
import widgets/dialog
import ../rules/checks { Problem }
import ../rules/entries { EventEntry }
import ../state/forms
import ../state/library
import ../state/panel
import ./form_parts { PlaceField, ProblemNote, TextField, id_of }

pub view EventForm(id: Int?) {
  var entry = if id is some(saved) and library.family.event(saved) is some(event) {
    EventEntry.of(event)
  } else {
    EventEntry {}
  }

  var problem: Problem? = none

  live title = if id is none { "Add an event" } else { "Change this event" }

  fn save() {
    happening = @entry.read(id else library.family.new_event_id(), library.today) catch found {
      Window.focus(id_of(found.field))
      @problem = found
      return
    }

    panel.show_event(library.save_event(id, happening))
    forms.close()
  }

  <dialog.AlertDialog class="entry" role="dialog" aria-label={@title} on.close={forms.close()}>
    <form on.submit={save()} on.input={@problem = none}>
      <h2>{@title}</h2>
      <TextField
        label="What happened"
        field={:name}
        text={edit @entry.title}
        problem={@problem}
        placeholder="A flood, a wedding, a comet…"
        autofocus
      />
      <div class="pair">
        <TextField
          label="When"
          field={:when}
          text={edit @entry.when}
          problem={@problem}
          placeholder="about 1931"
        />
        if not @entry.is_everywhere {
          <PlaceField
            label="Where"
            field={:place}
            text={edit @entry.place}
            places={library.family.places()}
            problem={@problem}
          />
        }
      </div>
      <label>
        <input type="checkbox" checked={edit @entry.is_everywhere}/>"It was known everywhere"
      </label>
      <ProblemNote problem={@problem}/>
      <footer>
        if id is some(saved) {
          <button
            type="button"
            class="ghost danger"
            on.click={
              library.remove_event(saved)
              forms.close()
            }
          >
            "Remove"
          </button>
        }
        <button type="button" on.click={forms.close()}>"Cancel"</button>
        <button class="primary">"Save"</button>
      </footer>
    </form>
  </dialog.AlertDialog>
}
