// Puts a story into sentences that a child can read.
import ./album { Album }
import ./calendar { Day, Span, year_length, year_of }
import ./chain { Chain }
import ./doubts { Doubt }
import ./family { Event, GetTogether }
import ./links { Link }
import ./namesakes { Namesakes }
import ./story { DeadEnd }

// The child is always "you".
fn who(album: Album, person: Size) -> Text {
  if person == 0 { "you" } else { album.relatives[person].short_name }
}

fn who_was(album: Album, person: Size) -> Text {
  if person == 0 { "you were" } else { "{who(album, person)} was" }
}

pub fn event_text(event: Event) -> Text {
  "{if event.place.is_blank() { "Known everywhere" } else { event.place }}, {event.when}"
}

// Such as "2023", "1990–2021" or "From 1990".
pub fn held_text(get_together: GetTogether) -> Text {
  first = year_of(get_together.when.span().middle())
  match get_together.repeat {
    :still_going => "From {first}"
    :until(last) if last > first => "{first}–{last}"
    else => "{first}"
  }
}

pub fn headline(chain: Chain, event: Span, today: Day) -> Text {
  if chain.links.is_empty() { return "You could remember this yourself" }
  tellers = chain.links.size.with_noun("teller", "tellers")
  "{tellers} could have carried it to you{how_long(event, today)}"
}

fn how_long(event: Span, today: Day) -> Text {
  least = max(today - event.last, 0) / year_length
  most = max(today - event.first, 0) / year_length
  if least < 2 { return "" }
  if least == most { ", across {most} years" } else { ", across {least}–{most} years" }
}

pub fn witness_text(chain: Chain, event: Event) -> Text {
  age = "aged {chain.witness_ages.text()}"
  if event.place.is_blank() {
    "Could have heard the news, {age}"
  } else {
    "Could have seen it, {age}"
  }
}

// Such as "Leeds, 1985–2014" or "Christmas, Leeds, 2022–2026".
pub fn meeting_text(album: Album, gathering: Size?, place: Size?, years: Span) -> Text {
  there = "{album.lives.place_name(place)}, {years.years_text()}"
  if gathering is some(at) { "{album.lives.gatherings[at].name}, {there}" } else { there }
}

pub fn shared_years_text(album: Album, link: Link) -> Text {
  meeting_text(album, link.gathering, link.place, link.years())
}

pub fn handover_text(album: Album, link: Link, day: Day) -> Text {
  ages = [link.teller, link.listener].map(person => {
    "{who_was(album, person)} {album.relatives[person].life.ages(day).text()}"
  })

  "In {year_of(day)}, {ages.join(" and ")}."
}

pub fn doubts_text(album: Album, doubts: [Doubt]) -> Text {
  conditions = doubts.map(doubt => match doubt {
    :old_enough(person) => "{who_was(album, person)} already old enough"
    :arrived(person) => "{who(album, person)} had already arrived"
    :not_yet_left(person) => "{who(album, person)} hadn’t moved away yet"
    :still_alive(person) => "{who_was(album, person)} still alive"
    :had_heard(person) => "{who(album, person)} had heard in time"
  })

  "Only if {conditions.join(", and ")}."
}

pub fn dead_end_text(album: Album, dead_end: DeadEnd, event: Event, memory_age: Int) -> Text {
  match dead_end {
    :too_young =>
      "You aren’t {memory_age} yet, so nobody can have told you a story that you’d remember."
    :no_home => "Nobody can meet you until you say where you live, or add a get-together that you were at. To say where, pick your name, and then Change."
    :no_witness if event.place.is_blank() =>
      "Nobody here was alive then and old enough to remember. Can you find an older relative?"
    :no_witness => "Nobody here was in {event.place} then and old enough to remember. Can you find someone who was?"
    :lost(stay) => {
      bearer = album.relatives[stay.person]
      place = if stay.place is none { "" } else { " in {album.lives.place_name(stay.place)}" }
      "The last person who could have known it is {bearer.name}{place}. Is a relative, a move or a get-together missing?"
    }
  }
}

pub fn namesakes_text(namesakes: Namesakes) -> Text {
  count = namesakes.places.size
  taken_as = if count == 1 { "one place" } else { "{count} different places" }
  "“{namesakes.town}” is typed in more than one way. We took these as {taken_as}:"
}

// The spellings of one place.
pub fn spellings_text(spellings: [Text]) -> Text {
  quoted = spellings.map(name => "“{name}”").join(" and ")
  if spellings.size == 1 { quoted } else { "{quoted}, which count as the same" }
}
