// The fields that the forms share.
import text_search
import unicode
import widgets/combobox
import ../rules/family { Family, Person }
import ../rules/problem { Field, Problem }

pub fn id_of(field: Field) -> HtmlName {
  match field {
    :name => "field-name"
    :tie => "field-tie"
    :born => "field-born"
    :birthplace => "field-birthplace"
    :move_place(at) => "field-move-place-{at}"
    :move_date(at) => "field-move-date-{at}"
    :died => "field-died"
    :when => "field-when"
    :place => "field-place"
    :last_year => "field-last-year"
    :guests => "field-guests"
  }
}

// Names run in families, so two people who share one are told apart by their births.
pub fn option_text(family: Family, person: Person) -> Text {
  is_shared = family.people.count(other => other.name == person.name) > 1
  if is_shared { "{person.name}, born {person.born}" } else { person.name }
}

pub view TextField(label: Str, field: Field, edit text: Text, problem: Problem?, ...input) {
  <label>
    {label}
    <input
      id={id_of(field)}
      autocomplete="off"
      aria-invalid={problem?.field == field}
      value={edit @text}
      ...
    />
  </label>
}

// A misspelled town, or another name for its county, can keep two people apart. So this offers the
// towns that the family already has.
pub view PlaceField(label: Str, field: Field, edit text: Text, places: [Text], problem: Problem?) {
  live matches =
    places.filter(place => text_search.contains(place, unicode.trim(@text)) and place != @text)

  <div class="place-field">
    <label for={id_of(field)}>{label}</label>
    <combobox.Combobox
      id={id_of(field)}
      placeholder="A town or city"
      aria-invalid={problem?.field == field}
      text={@text}
      options={@matches}
      no_options=""
      on.input={@text = value}
      on.pick={@text = value}
    >
      view row(place) { {place} }
    </combobox.Combobox>
  </div>
}
