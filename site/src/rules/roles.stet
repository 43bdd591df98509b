// What one person can be to another, in a single step.

pub type Bond = parent | sibling | child | partner | friend
pub type Gender = female | male | unsaid

pub table Role | bond: Bond | gender: Gender {
  mother       | :parent    | :female
  father       | :parent    | :male
  parent       | :parent    | :unsaid
  sister       | :sibling   | :female
  brother      | :sibling   | :male
  sibling      | :sibling   | :unsaid
  daughter     | :child     | :female
  son          | :child     | :male
  child        | :child     | :unsaid
  wife         | :partner   | :female
  husband      | :partner   | :male
  partner      | :partner   | :unsaid
  friend       | :friend    | :unsaid
}
