// Which form is open, if any. One that has no id adds something new.
pub type Form = first_person | person(Int?)

pub var current: Form? = none

pub fn open(form: Form) { @current = form }
pub fn close() { @current = none }
