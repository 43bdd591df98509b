// Adding a get-together, or changing one.
import text_search
import unicode
import widgets/combobox { MultiSelect, Option }
import ../rules/entries { GetTogetherEntry, HowOften }
import ../rules/family { Family, GetTogether }
import ../rules/problem { Problem }
import ../state/library
import ./entry_form { EntryForm, form_status }
import ./form_parts { PlaceField, TextField, id_of, option_text }

pub view GetTogetherForm(id: Int?) {
  var shown: GetTogether? = library.family.get_togethers.first_where(it => it.id == id)
  var entry = @shown.map(GetTogetherEntry.of) else GetTogetherEntry {}
  live status = form_status()

  // An Undo or another tab can give a guest's id to someone else while this is open.
  var offered = copy library.family

  live title = if id is none { "Add a get-together" } else { "Change this get-together" }

  <EntryForm
    title={@title}
    status={@status}
    removable={@shown}
    on.save={@status.submit(() => library.save_get_together(@shown, @offered, @entry))}
    on.remove={@status.submit(() => library.remove_get_together(value))}
  >
    <TextField
      label="Name"
      field={:name}
      text={edit @entry.name}
      problem={@status.problem}
      placeholder="A wedding, a visit, Christmas…"
      autofocus
    />
    <GuestField family={@offered} guests={edit @entry.guests} status={@status}/>
    <div class="pair">
      <PlaceField
        label="Where"
        field={:place}
        text={edit @entry.place}
        places={library.album.lives.places.names()}
        problem={@status.problem}
      />
      <label>
        "How often"
        <select value={edit @entry.how_often}>
          for choice in HowOften.all { <option value={choice.name}>{choice.label}</option> }
        </select>
      </label>
    </div>
    <DateFields entry={edit @entry} problem={@status.problem}/>
  </EntryForm>
}

view GuestField(family: Family, edit guests: List<Int>, status: form_status) {
  var typed = ""

  live everyone =
    family.people.map(person => Option { value: "{person.id}", label: option_text(family, person) })

  live chosen = @guests.filter_map(id => @everyone.first_where(it => it.value == "{id}"))
  live matches = @everyone.filter(it => text_search.contains(it.label, unicode.trim(@typed)))

  fn choose(options: [Option]) {
    @guests = options.filter_map(it => it.value.to_int())
    status.clear()
  }

  <div class="guest-field">
    <label for={id_of(:guests)}>"Guests"</label>
    <MultiSelect
      id={id_of(:guests)}
      placeholder="Pick from the family"
      aria-invalid={status.problem?.field == :guests}
      chosen={@chosen}
      options={@matches}
      no_options="Nobody else here has that name."
      on.search={@typed = value}
      on.change={choose(value)}
    />
  </div>
}

view DateFields(edit entry: GetTogetherEntry, problem: Problem?) {
  live is_once = @entry.how_often == :once

  <div class="pair">
    <TextField
      label={if @is_once { "When" } else { "First held" }}
      field={:when}
      text={edit @entry.when}
      problem={problem}
      placeholder={if @is_once { "June 2023" } else { "25 December 1990" }}
    />
    if @entry.how_often == :ended {
      <TextField
        label="Last year"
        field={:last_year}
        text={edit @entry.last_year}
        problem={problem}
      />
    }
  </div>
  <p class="hint">
    if @is_once {
      "Every guest was there, so they were all alive that day."
    } else {
      "Give a day or a month if it was always then. Guests came whenever they were alive."
    }
  </p>
}
