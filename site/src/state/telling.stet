// The event that's chosen, and the story of how it could have come down to the child.
import ../rules/calendar { Day }
import ../rules/chain { Chain }
import ../rules/family { Event }
import ../rules/handover { MemoryAge }
import ../rules/story { Story, likely_days }
import ./library
import ./viewing

var chosen_id: Int? = none
pub var memory_age: MemoryAge = 5
pub var leaves_out_guesses = false

pub live events = library.family.events.sorted_by(it => it.when.span().middle())

pub live event: Event? =
  library.family.events.first_where(it => it.id == @chosen_id) else library.family.events.first()

pub live story: Story? =
  @event.map(it => Story.of(it, library.album.lives, @memory_age, library.today))

pub live chain: Chain? = match @story {
  some(:told(fewest, without_guesses)) => if @leaves_out_guesses { without_guesses } else { fewest }
  else => none
}

// The event's day, and then a day for each of the chain's links.
pub live days: List<Day> = @chain.map(likely_days) else []

// Who has the story on the cursor's day, as the thread is drawn.
pub live bearer: Size? = {
  at = @days.find_last_where(day => day <= viewing.cursor)
  if at is some(step) and @chain is some(chain) { chain.people().get(step) } else { none }
}

task start_at_the_first_event {
  restart on library.is_own_open, library.times_replaced

  @chosen_id = none
  show_event()
}

// The day that stands for an event. For the chosen one, that's where its thread starts.
pub fn day_for(happening: Event) -> Day {
  if happening.id == @event?.id and @days.first() is some(day) { return day }
  happening.days(library.today).typical_day()
}

pub fn choose(id: Int) {
  @chosen_id = id
  show_event()
}

pub fn set_memory_age(age: MemoryAge) { @memory_age = age }
pub fn leave_out_guesses(is_left_out: Bool) { @leaves_out_guesses = is_left_out }

pub fn zoom_to_link(at: Size) {
  link = (@chain else return).links.get(at) else return
  ids = [link.listener, link.teller].map(person => library.album.relatives[person].id)
  viewing.visit(link.years(), @days[at + 1], ids)
}

pub fn play_or_stop() {
  if viewing.is_playing { return viewing.move_cursor(viewing.cursor) }
  Window.scroll_into_view("timeline")
  viewing.play(@days + [library.today])
}

fn show_event() {
  viewing.move_cursor(@event.map(day_for) else library.today)
  viewing.glide_to(none)
}
