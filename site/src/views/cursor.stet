// The cursor, and what it tells about the day that it's on.
import ../rules/calendar { day_text }
import ../rules/dates { read_date }
import ../rules/life { Life }
import ../state/library
import ../state/viewing

pub live left = viewing.frame.percent(viewing.cursor)
live is_in_sight = viewing.frame.shows(viewing.cursor)

// The cursor's date, which can be typed over, and how many people were alive then.
pub view DateField() {
  var problem: Text? = none

  task clear_problem {
    restart on viewing.cursor

    @problem = none
  }

  fn go_to(typed: Str) {
    @problem = none
    days = read_date(typed)?.span() else {
      @problem = "Try a year such as 1931, or a date such as 14 March 1931."
      return
    }

    if days.first > library.today {
      @problem = "That hasn’t happened yet."
    } else if days.last < viewing.first_day {
      @problem = "That’s before this timeline starts."
    } else {
      viewing.go_to(days.typical_day())
    }
  }

  <div class="moment">
    <input aria-label="Cursor’s date" value={day_text(viewing.cursor)} on.change={go_to(value)}/>
    if @problem is some(message) {
      <p class="danger" role="alert">{message}</p>
    } else {
      <p class="headcount">{headcount()}</p>
    }
  </div>
}

fn headcount() -> Text {
  presences = library.album.relatives.map(it => it.life.presence(viewing.cursor))
  (alive, maybe) = (presences.count(it => it == :alive), presences.count(it => it == :maybe))
  match (alive, maybe) {
    (0, 0) => "Nobody here was alive"
    (_, 0) => "{alive.with_noun("person", "people")} alive"
    (0, _) => "Maybe {maybe.with_noun("person", "people")} alive"
    else => "{alive.with_noun("person", "people")} alive, and maybe {maybe} more"
  }
}

// The flag waits at the ruler's edge while the cursor is out of sight.
pub view CursorFlag() {
  <div
    class="flag"
    class.is-away={not @is_in_sight}
    role="slider"
    tabindex="0"
    aria-label="Cursor"
    aria-valuemin={viewing.first_day}
    aria-valuemax={library.today}
    aria-valuenow={viewing.cursor}
    aria-valuetext={day_text(viewing.cursor)}
  >
    "{calendar.year_of(viewing.cursor)}"
  </div>
}

pub view CursorLine() {
  if @is_in_sight { <div class="cursor-line" style.left="{@left}%"></div> }
}

// What someone's age tag says, if they have one. A question mark says that they may not have been
// alive at all.
pub fn age_text(life: Life) -> Text? {
  if not (@is_in_sight and life.may_be_alive(viewing.cursor)) { return none }
  "{life.ages(viewing.cursor).text()}{if life.presence(viewing.cursor) == :alive { "" } else { "?" }}"
}

pub view AgeTag(life: Life) {
  if age_text(life) is some(text) {
    <span
      class="age"
      class.is-maybe={life.presence(viewing.cursor) != :alive}
      style.--across="{@left}%"
    >
      {text}
    </span>
  }
}
