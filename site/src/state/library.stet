// The two families that this browser keeps, and which of them is open.
import json { Json }
import locale
import storage
import time
import widgets/toasts
import ../rules/album { Album }
import ../rules/calendar { Day }
import ../rules/family { Clash, Event, Family, GetTogether, Person }
import ../rules/invented { famous_events, invented_family }

// `invented` is none until someone changes the invented family.
data Shelf { own: Family = Family {}, invented: Family? = none }
Shelf is Json

// An Undo after another tab has saved would erase that tab's work.
live shelf = storage.slot("families", Shelf {}, on.outside_change: offer_undo.stop())

pub var today: Day = calendar.day_from(locale.local_date(Clock.now()) else time.date(Clock.now()))
var wants_own = not @shelf.value.own.people.is_empty()

// The story starts over whenever this changes, since the family is then a different one.
pub var times_replaced = 0

pub live has_own = not @shelf.value.own.people.is_empty()
pub live is_own_open = @wants_own and @has_own

pub live family: Family = if @is_own_open {
  @shelf.value.own
} else {
  @shelf.value.invented else invented_family
}

pub live album = Album.of(@family, @today)

task warn_of_damage {
  run while @shelf.is_unreadable

  toasts.show(
    "The family that was saved in this browser couldn’t be read.",
    kind: :error,
    duration: 0s,
  )
}

pub fn open_own(is_own: Bool) { @wants_own = is_own }

pub fn start_own(child: Person) fails Clash {
  @shelf.change(it => {
    if not it.own.people.is_empty() { fail Clash.started }
    it.own = Family { people: [child], events: famous_events }
  })

  offer_undo.stop()
  @wants_own = true
}

// `shown` is who the form was opened on, or none for someone new. This returns their id.
pub fn save_person(shown: Person?, person: Person) -> Int fails Clash {
  is_own = @is_own_open
  id = @shelf.change(it => it.open(is_own).put_person(shown, person))
  offer_undo.stop()
  id
}

pub fn remove_person(shown: Person) fails Clash {
  (before, is_own) = (copy @shelf.value, @is_own_open)
  @shelf.change(it => it.open(is_own).remove_person(shown))
  offer_undo("Removed {shown.name}.", before)
}

pub fn save_event(shown: Event?, event: Event) -> Int fails Clash {
  is_own = @is_own_open
  id = @shelf.change(it => it.open(is_own).put_event(shown, event))
  offer_undo.stop()
  id
}

pub fn remove_event(shown: Event) fails Clash {
  (before, is_own) = (copy @shelf.value, @is_own_open)
  @shelf.change(it => it.open(is_own).remove_event(shown))
  offer_undo("Removed “{shown.title}”.", before)
}

pub fn save_get_together(shown: GetTogether?, party: GetTogether) fails Clash {
  is_own = @is_own_open
  @shelf.change(it => it.open(is_own).put_get_together(shown, party))
  offer_undo.stop()
}

pub fn remove_get_together(shown: GetTogether) fails Clash {
  (before, is_own) = (copy @shelf.value, @is_own_open)
  @shelf.change(it => it.open(is_own).remove_get_together(shown))
  offer_undo("Removed “{shown.name}”.", before)
}

pub fn replace_own(own: Family, message: Str) {
  before = copy @shelf.value
  @shelf.change(it => it.own = own)
  @wants_own = true
  @times_replaced += 1
  offer_undo(message, before)
}

pub fn restore_invented() {
  before = copy @shelf.value
  @shelf.change(it => it.invented = none)
  offer_undo("The invented family is back as it was.", before)
}

fn Shelf.open(edit self, is_own: Bool) -> edit Family {
  if is_own { return @own }
  if @invented is none { @invented = invented_family }
  @invented else panic("it has just been set")
}

// Any later change stops this, since Undo would take that back too.
action offer_undo(message: Text, before: Shelf) {
  restart if running

  if await toasts.show_with_button(message, "Undo") { @shelf.set(before) }
}
