// A table of everyone who was alive on the cursor's day.
import fields
import extra/data_table
import ../rules/album { Relative }
import ../rules/calendar { day_text }
import ../state/library
import ../state/viewing

// The table sorts by `age`, which is the oldest that they could be, and shows `ages`.
data Row { id: Int, name: Text, relation: Text, age: Int, ages: Text, is_sure: Bool, place: Text }
pub Row is fields.Fields

fn row_for(relative: Relative) -> Row? {
  (life, day) = (relative.life, viewing.cursor)
  if not life.may_be_alive(day) { return none }
  places = life.places_on(day)
    .map(place => if place is none { "not known" } else { library.album.lives.place_name(place) })
  Row {
    id: relative.id,
    name: relative.name,
    relation: relative.relation,
    age: life.ages(day).oldest,
    ages: life.ages(day).text(),
    is_sure: life.presence(day) == :alive,
    place: places.join(" or "),
  }
}

pub view RollCall() {
  live rows = library.album.rows().filter_map(relative => row_for(relative))
  live columns = [
    data_table.column("name", "Who"),
    data_table.column("age", "Age", width: 70, numeric: true),
    data_table.column("place", "Where", width: 96),
  ]
  live table = data_table.table(@rows, row => "{row.id}", @columns, is_paged: false)

  <article class="roll-call">
    <hgroup>
      <h2>{day_text(viewing.cursor)}</h2>
      <p>"Drag across the timeline to go to another day."</p>
    </hgroup>
    <data_table.Table
      table={@table}
      label="Who was alive"
      empty="Nobody here was alive then."
      cards={false}
    >
      view cell(row, field) {
        match field {
          "name" => <span><strong>{row.name}</strong> " " <small>{row.relation}</small></span>
          "age" => <span>
            {row.ages} if not row.is_sure { " " <small>"if alive"</small> }
          </span>
          else => "{row.place}"
        }
      }
    </data_table.Table>
    <p class="aside">"An age such as 7–8 means that we don’t know the exact birthday."</p>
  </article>
}
