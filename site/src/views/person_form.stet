// Adding a relative, or changing one.
import icons { Icon }
import ../rules/checks { max_moves }
import ../rules/entries { Fate, MoveEntry, PersonEntry }
import ../rules/family { Family, Person }
import ../rules/kinship
import ../rules/places { Places }
import ../rules/problem { Problem }
import ../rules/roles { Role }
import ../state/library
import ../state/viewing
import ./entry_form { EntryForm, form_status }
import ./form_parts { PlaceField, TextField, id_of, option_text }

// With an empty family, this asks the child about herself.
pub view PersonForm(family: Family, id: Int?) {
  var shown: Person? = if id is some(saved) { family.person(saved) } else { none }
  var entry = @shown.map(PersonEntry.of) else PersonEntry { tied_to: family.people.first()?.id }
  live status = form_status()

  live is_child = family.people.is_empty() or (id is some(saved) and family.is_child(saved))
  live title = title_for(family, id)
  live places = Places.of(family).names()

  fn save() {
    @entry.tidy()
    if family.people.is_empty() { return library.start_own(@entry) }
    viewing.show_life(library.save_person(@shown, @entry))
  }

  <EntryForm
    title={@title}
    status={@status}
    removable={if @is_child { none } else { @shown }}
    on.save={@status.submit(() => save())}
    on.remove={@status.submit(() => library.remove_person(value))}
  >
    <TextField
      label="Name"
      field={:name}
      text={edit @entry.name}
      problem={@status.problem}
      autofocus
    />
    if not @is_child {
      <TieFields entry={edit @entry} family={family} id={id} problem={@status.problem}/>
    }
    <div class="pair">
      <TextField
        label="Born"
        field={:born}
        text={edit @entry.born}
        problem={@status.problem}
        placeholder={if @is_child { "14 March 2016" } else { "1931" }}
      />
      <PlaceField
        label="Birthplace"
        field={:birthplace}
        text={edit @entry.birthplace}
        places={@places}
        problem={@status.problem}
      />
    </div>
    <p class="hint">
      "A year is enough. If you’re guessing, write “about 1931”. People can only meet if you say where they lived."
    </p>
    <MoveFields moves={edit @entry.moves} places={@places} problem={@status.problem}/>
    if not @is_child {
      <DeathFields entry={edit @entry} problem={@status.problem}/>
    }
  </EntryForm>
}

fn title_for(family: Family, id: Int?) -> Text {
  if id is not none { return "Change details" }
  if family.people.is_empty() { return "Start with yourself" }
  if library.is_own_open { "Add to your family" } else { "Add to the invented family" }
}

view TieFields(edit entry: PersonEntry, family: Family, id: Int?, problem: Problem?) {
  live others = kinship.possible_ties(family, id)

  <div class="pair">
    <label>
      "Is the"
      <select id={id_of(:tie)} aria-invalid={problem?.field == :tie} value={edit @entry.role}>
        <option value="">"Choose…"</option>
        for role in Role.all { <option value={role.name}>{role.name}</option> }
      </select>
    </label>
    <label>
      "Of"
      <select value={edit @entry.tied_to}>
        <option value="">"Choose…"</option>
        for other in @others {
          <option value="{other.id}">{option_text(family, other)}</option>
        }
      </select>
    </label>
  </div>
  if @entry.role is some(role)
      and @entry.tied_to is some(to)
      and kinship.path_to(family, to) is some(path) {
    <p class="hint preview">
      "That makes them your " <b>{kinship.relation_text(path + [role])}</b> "."
    </p>
  }
}

view MoveFields(edit moves: List<MoveEntry>, places: [Text], problem: Problem?) {
  fn add() {
    @moves.push(MoveEntry { row: (@moves.map(it => it.row).max() else 0) + 1 })
    Window.focus(id_of(:move_place(@moves.size - 1)))
  }

  for at, move in @moves {
    <div class="pair move" role="group" aria-label="Move {at + 1}">
      <PlaceField
        label="Moved to"
        field={:move_place(at)}
        text={edit @moves[at].place}
        places={places}
        problem={problem}
      />
      <TextField label="When" field={:move_date(at)} text={edit @moves[at].when} problem={problem}/>
      <button
        type="button"
        class="ghost icon"
        aria-label="Remove move {at + 1}"
        on.click={@moves.retain(it => it.row != move.row)}
      >
        <Icon name={icons.x}/>
      </button>
    </div>
  }
  <div class="row">
    <button type="button" class="small" disabled={@moves.size >= max_moves} on.click={add()}>
      <Icon name={icons.plus}/>"Add a move"
    </button>
    <span class="hint">"For a visit or a wedding, add a get-together under the story."</span>
  </div>
}

view DeathFields(edit entry: PersonEntry, problem: Problem?) {
  <div class="pair">
    <label>
      "Today"
      <select value={edit @entry.fate}>
        for fate in Fate.all { <option value={fate.name}>{fate.label}</option> }
      </select>
    </label>
    if @entry.fate == :died {
      <TextField label="Died" field={:died} text={edit @entry.died} problem={problem}/>
    }
  </div>
}
