// What's wrong with something that was typed, and which field has to be put right.

// What's wrong with something that was typed, and which field has to be put right.

// The part of a form that a problem is with.
pub type Field =
  | name
  | tie
  | born
  | birthplace
  | move_place(Size)
  | move_date(Size)
  | died
  | when
  | place
  | last_year
  | guests

// A problem with no field is with the whole form.
pub data Problem { field: Field? = none, message: Text }

pub fn refuse(field: Field, message: Str) -> never fails Problem { fail Problem { field, message } }
