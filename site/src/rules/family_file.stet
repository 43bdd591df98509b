// A family as a file, to take to school or send to a relative.
import json
import ./calendar { Day }
import ./checks { check_event, check_get_together, check_person_in_file }
import ./family { Family, max_get_togethers, max_people }

pub const max_file_size = 1_000_000

pub data BadFile { reason: Text }

pub fn file_text(family: Family) -> Text { json.pretty(json.encode(family)) }

// A file may have been edited by hand, so it's checked much as a form is.
pub fn read_file(text: Str, today: Day) -> Family fails BadFile {
  family = json.try_decode<Family>(text) else fail not_a_family()
  child = family.people.first() else fail not_a_family()
  if child.death != :living
      or not are_good_ids(family.people.map(it => it.id))
      or not are_good_ids(family.events.map(it => it.id))
      or not are_good_ids(family.get_togethers.map(it => it.id))
      or not family.get_togethers.all(it => are_good_guests(it.guests, family)) {
    fail not_a_family()
  }

  if family.people.size > max_people {
    fail BadFile { reason: "That family has over {max_people} people." }
  }

  if family.get_togethers.size > max_get_togethers {
    fail BadFile { reason: "That family has over {max_get_togethers} get-togethers." }
  }

  for person in family.people {
    check_person_in_file(person, family, today) catch problem {
      fail mistake(person.name, problem.message)
    }
  }

  for event in family.events {
    check_event(event, today) catch problem { fail mistake(event.title, problem.message) }
  }

  for get_together in family.get_togethers {
    check_get_together(get_together, family, today) catch problem {
      fail mistake(get_together.name, problem.message)
    }
  }

  family
}

fn not_a_family() -> BadFile {
  BadFile { reason: "That isn’t a family that was saved from this page." }
}

fn mistake(name: Str, message: Str) -> BadFile {
  BadFile { reason: "The file has a mistake in “{name.first_bytes(60)}”. {message}" }
}

// The limit leaves room to count on from the largest.
fn are_good_ids(ids: [Int]) -> Bool {
  Set.of(ids).size == ids.size and ids.all(id => 0 <= id < 1 << 50)
}

fn are_good_guests(ids: [Int], family: Family) -> Bool {
  are_good_ids(ids) and ids.all(id => family.person(id) is not none)
}
