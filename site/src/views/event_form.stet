// Adding an event, or changing one.
import widgets/dialog
import ../rules/entries { EventEntry }
import ../rules/family { Event }
import ../rules/problem { Problem }
import ../state/forms
import ../state/library
import ../state/panel
import ./form_parts { PlaceField, ProblemNote, TextField, focus_on }

pub view EventForm(id: Int?) {
  var shown: Event? = if id is some(saved) { library.family.event(saved) } else { none }
  var entry = @shown.map(EventEntry.of) else EventEntry {}
  var problem: Problem? = none

  live title = if id is none { "Add an event" } else { "Change this event" }

  fn save() {
    happening = @entry.read(id else library.family.new_event_id(), library.today) catch found {
      focus_on(found)
      @problem = found
      return
    }

    saved_id = library.save_event(@shown, happening) catch clash {
      @problem = Problem { message: clash.message }
      return
    }

    panel.show_event(saved_id)
    forms.close()
  }

  fn remove(happening: Event) {
    library.remove_event(happening) catch clash {
      @problem = Problem { message: clash.message }
      return
    }

    forms.close()
  }

  <dialog.AlertDialog class="entry" role="dialog" aria-label={@title} on.close={forms.close()}>
    <form on.submit={save()} on.input={@problem = none}>
      <h2>{@title}</h2>
      <TextField
        label="What happened"
        field={:name}
        text={edit @entry.title}
        problem={@problem}
        placeholder="A flood, a wedding, a comet…"
        autofocus
      />
      <div class="pair">
        <TextField
          label="When"
          field={:when}
          text={edit @entry.when}
          problem={@problem}
          placeholder="about 1931"
        />
        if not @entry.is_everywhere {
          <PlaceField
            label="Where"
            field={:place}
            text={edit @entry.place}
            places={library.album.lives.places.names()}
            problem={@problem}
          />
        }
      </div>
      <label>
        <input type="checkbox" checked={edit @entry.is_everywhere}/>"It was known everywhere"
      </label>
      <ProblemNote problem={@problem}/>
      <footer>
        if @shown is some(saved) {
          <button type="button" class="ghost danger" on.click={remove(saved)}>"Remove"</button>
        }
        <button type="button" on.click={forms.close()}>"Cancel"</button>
        <button class="primary">"Save"</button>
      </footer>
    </form>
  </dialog.AlertDialog>
}
