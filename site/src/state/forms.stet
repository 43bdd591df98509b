// Which form or other dialog is open, if any.
import ./library

// A form that has no id adds something new.
pub type Form = first_person | person(Int?) | event(Int?) | get_together(Int?) | open_file | help

pub var current: Form? = none

pub fn open(form: Form) { @current = form }
pub fn close() { @current = none }

// If another tab clears the family, a form that was begun on it mustn't be saved into the other.
task close_with_its_family {
  restart on library.is_own_open

  close()
}
