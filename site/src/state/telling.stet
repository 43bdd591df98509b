// The event that's chosen, and the story of how it could have come down to the child.
import tasks
import worker
import ../rules/calendar { Day }
import ../rules/chain { Chain }
import ../rules/family { Event }
import ../rules/question { Answer, Question }
import ../rules/stays { MemoryAge }
import ../rules/story { Story, likely_days }
import ./library
import ./viewing

// A search that ends sooner than this is never mentioned, so that nothing flashes.
const patience = 500ms

// Why there's no story to show yet.
pub type Delay = brief | long | cannot_search

var chosen_id: Int? = none
pub var memory_age: MemoryAge = 5
pub var leaves_out_guesses = false
var late_answer: Answer? = none
pub var delay = Delay.brief

pub live events = library.family.events.sorted_by(it => it.when.span().middle())

pub live event: Event? =
  library.family.events.first_where(it => it.id == @chosen_id) else library.family.events.first()

live question: Question? = @event.map(event => Question {
  family: library.family,
  event,
  memory_age: @memory_age,
  today: library.today,
})

// An ordinary family's story is worked out here and now. Any other is left to `search`.
pub live story: Story? = if @question is some(asked) {
  answer = if asked.is_quick() { some(Answer.of(asked)) } else { @late_answer }
  answer?.story_for(asked)
} else {
  none
}

live is_waiting = @question is not none and @story is none

pub live chain: Chain? = match @story {
  some(:told(fewest, without_guesses)) => if @leaves_out_guesses { without_guesses } else { fewest }
  else => none
}

// The event's day, and then a day for each of the chain's links.
pub live days: List<Day> = @chain.map(likely_days) else []

// Who has the story on the cursor's day, as the thread is drawn.
pub live bearer: Size? = {
  at = @days.find_last_where(day => day <= viewing.cursor)
  if at is some(step) and @chain is some(chain) { chain.people().get(step) } else { none }
}

// This runs in a worker, so that the rest of the page goes on working. Stopping it ends the worker.
task search {
  run while @is_waiting
  restart on @question

  asked = @question else return
  mention_delay()
  found = await tasks.isolated(() => await worker.run(() => Answer.of(asked))) catch _ { none }
  if found is some(answer) { @late_answer = answer } else { @delay = :cannot_search }
}

action mention_delay() {
  restart if running

  @delay = :brief
  await sleep(patience)
  if @delay == :brief { @delay = :long }
}

task start_at_the_first_event {
  restart on library.is_own_open, library.times_replaced

  @chosen_id = none
  show_event()
}

// The day that stands for an event. For the chosen one, that's where its thread starts.
pub fn day_for(happening: Event) -> Day {
  if happening.id == @event?.id and @days.first() is some(day) { return day }
  happening.days(library.today).typical_day()
}

pub fn choose(id: Int) {
  @chosen_id = id
  show_event()
}

pub fn set_memory_age(age: MemoryAge) { @memory_age = age }
pub fn leave_out_guesses(is_left_out: Bool) { @leaves_out_guesses = is_left_out }

pub fn zoom_to_link(at: Size) {
  link = (@chain else return).links.get(at) else return
  ids = [link.listener, link.teller].map(person => library.album.relatives[person].id)
  viewing.visit(link.years(), @days[at + 1], ids)
}

pub fn play_or_stop() {
  if viewing.is_playing { return viewing.move_cursor(viewing.cursor) }
  Window.scroll_into_view("timeline")
  viewing.play(@days + [library.today])
}

// The witness's day comes with the story. The cursor then goes there, unless it has been moved.
action show_event() {
  restart if running

  viewing.move_cursor(@event.map(day_for) else library.today)
  viewing.glide_to(none)
  if not @is_waiting { return }
  left_on = viewing.cursor
  await until not @is_waiting
  if viewing.cursor == left_on and @days.first() is some(day) { viewing.move_cursor(day) }
}
