// The two families that this browser keeps, and which of them is open.
import json { Json }
import locale
import storage
import time
import widgets/toasts
import ../rules/album { Album }
import ../rules/calendar { Day }
import ../rules/family { Event, Family, Person }
import ../rules/invented { famous_events, invented_family }

// `invented` is none until someone changes the invented family.
data Shelf { own: Family = Family {}, invented: Family? = none }
Shelf is Json

// An Undo after another tab has saved would erase that tab's work.
live shelf = storage.slot("families", Shelf {}, on.outside_change: offer_undo.stop())

pub var today: Day = calendar.day_from(locale.local_date(Clock.now()) else time.date(Clock.now()))
var wants_own = not @shelf.value.own.people.is_empty()

// The story starts over whenever this changes, since the family is then a different one.
pub var times_replaced = 0

pub live has_own = not @shelf.value.own.people.is_empty()
pub live is_own_open = @wants_own and @has_own

pub live family: Family = if @is_own_open {
  @shelf.value.own
} else {
  @shelf.value.invented else invented_family
}

pub live album = Album.of(@family, @today)

task warn_of_damage {
  run while @shelf.is_unreadable

  toasts.show(
    "The family that was saved in this browser couldn’t be read.",
    kind: :error,
    duration: 0s,
  )
}

pub fn open_own(is_own: Bool) { @wants_own = is_own }

pub fn start_own(child: Person) {
  offer_undo.stop()
  @shelf.change(it => if it.own.people.is_empty() {
    it.own = Family { people: [child], events: famous_events }
  })

  @wants_own = true
}

// A new person has no id yet. This returns the one that they get.
pub fn save_person(id: Int?, person: Person) -> Int {
  offer_undo.stop()
  is_own = @is_own_open
  @shelf.change(it => {
    edit opened = it.open(is_own)
    given_id = id else opened.new_person_id()
    opened.put_person(Person { ..person, id: given_id })
    given_id
  })
}

pub fn remove_person(id: Int) {
  name = copy (@family.person(id) else return).name
  (before, is_own) = (copy @shelf.value, @is_own_open)
  @shelf.change(it => it.open(is_own).remove_person(id))
  offer_undo("Removed {name}.", before)
}

pub fn save_event(id: Int?, event: Event) -> Int {
  offer_undo.stop()
  is_own = @is_own_open
  @shelf.change(it => {
    edit opened = it.open(is_own)
    given_id = id else opened.new_event_id()
    opened.put_event(Event { ..event, id: given_id })
    given_id
  })
}

pub fn remove_event(id: Int) {
  title = copy (@family.event(id) else return).title
  (before, is_own) = (copy @shelf.value, @is_own_open)
  @shelf.change(it => it.open(is_own).remove_event(id))
  offer_undo("Removed “{title}”.", before)
}

pub fn replace_own(own: Family, message: Str) {
  before = copy @shelf.value
  @shelf.change(it => it.own = own)
  @wants_own = true
  @times_replaced += 1
  offer_undo(message, before)
}

pub fn restore_invented() {
  before = copy @shelf.value
  @shelf.change(it => it.invented = none)
  offer_undo("The invented family is back as it was.", before)
}

fn Shelf.open(edit self, is_own: Bool) -> edit Family {
  if is_own { return @own }
  if @invented is none { @invented = invented_family }
  @invented else panic("it has just been set")
}

// Any later change stops this, since Undo would take that back too.
action offer_undo(message: Text, before: Shelf) {
  restart if running

  if await toasts.show_with_button(message, "Undo") { @shelf.set(before) }
}
