// The two families that this browser keeps, and which of them is open.
import json { Json }
import locale
import storage
import time
import widgets/toasts
import ../rules/album { Album }
import ../rules/calendar { Day }
import ../rules/entries { EventEntry, GetTogetherEntry, PersonEntry }
import ../rules/family { Clash, Event, Family, GetTogether, Person }
import ../rules/invented { famous_events, invented_family }
import ../rules/problem { Problem }

// `invented` is none until someone changes the invented family.
data Shelf { own: Family = Family {}, invented: Family? = none }
Shelf is Json

// An Undo after another tab has saved would erase that tab's work.
live shelf = storage.slot("families", Shelf {}, on.outside_change: offer_undo.stop())

pub var today: Day = calendar.day_from(locale.local_date(Clock.now()) else time.date(Clock.now()))
var wants_own = not @shelf.value.own.people.is_empty()

// The story starts over whenever this changes, since the family is then a different one.
pub var times_replaced = 0

pub live has_own = not @shelf.value.own.people.is_empty()
pub live is_own_open = @wants_own and @has_own

pub live family: Family = if @is_own_open {
  @shelf.value.own
} else {
  @shelf.value.invented else invented_family
}

pub live album = Album.of(@family, @today)

task warn_of_damage {
  run while @shelf.is_unreadable

  toasts.show(
    "The family that was saved in this browser couldn’t be read.",
    kind: :error,
    duration: 0s,
  )
}

pub fn open_own(is_own: Bool) { @wants_own = is_own }

pub fn start_own(child: PersonEntry) fails Problem | Clash {
  var own = Family { events: famous_events }
  _ = child.save(none, edit own, @today)
  change(it => {
    if not it.own.people.is_empty() { fail Clash.started }
    it.own = own
  })

  @wants_own = true
}

pub fn save_person(shown: Person?, entry: PersonEntry) -> Int fails Problem | Clash {
  save((family, day) => entry.save(shown, edit family, day))
}

pub fn save_event(shown: Event?, entry: EventEntry) -> Int fails Problem | Clash {
  save((family, day) => entry.save(shown, edit family, day))
}

pub fn save_get_together(shown: GetTogether?, offered: Family, entry: GetTogetherEntry)
    fails Problem | Clash {
  save((family, day) => entry.save(shown, offered, edit family, day))
}

pub fn remove_person(shown: Person) fails Clash {
  remove(shown.name, it => it.remove_person(shown))
}

pub fn remove_event(shown: Event) fails Clash {
  remove("“{shown.title}”", it => it.remove_event(shown))
}

pub fn remove_get_together(shown: GetTogether) fails Clash {
  remove("“{shown.name}”", it => it.remove_get_together(shown))
}

pub fn replace_own(own: Family, message: Str) {
  change_with_undo(message, it => it.own = own)
  @wants_own = true
  @times_replaced += 1
}

pub fn restore_invented() {
  change_with_undo("The invented family is back as it was.", it => it.invented = none)
}

// `put` is given the open family, as it was last saved by any tab, and today.
fn save<R: Owned, E>(put: pure fn(edit Family, Day) -> R fails E) -> R fails E {
  (is_own, day) = (@is_own_open, @today)
  change(it => put(edit it.open(is_own), day))
}

fn remove(name: Str, take_out: pure fn(edit Family) fails Clash) fails Clash {
  is_own = @is_own_open
  change_with_undo("Removed {name}.", it => take_out(edit it.open(is_own)))
}

fn change_with_undo<E>(message: Str, make: pure fn(edit Shelf) fails E) fails E {
  before = copy @shelf.value
  change(make)
  offer_undo(message, before)
}

// Every change comes through here. It ends any offer of an Undo, which would take it back too.
fn change<R: Owned, E>(make: pure fn(edit Shelf) -> R fails E) -> R fails E {
  made = @shelf.change(make)
  offer_undo.stop()
  made
}

fn Shelf.open(edit self, is_own: Bool) -> edit Family {
  if is_own { return @own }
  if @invented is none { @invented = invented_family }
  @invented else panic("it has just been set")
}

action offer_undo(message: Text, before: Shelf) {
  restart if running

  if await toasts.show_with_button(message, "Undo") { @shelf.set(before) }
}
