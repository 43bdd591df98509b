// The form in which the parts of a place are compared.
import unicode

// What the name of a town, a county or a country is compared by. Case doesn't matter, a run of
// spaces of any kind is one space, and a curly apostrophe is a straight one.
pub fn key_of(name: Str) -> Text {
  // Unicode doesn't count the zero-width space as a space.
  spaced = unicode.words(name.replace("\u{200b}", " ")).join(" ")
  unicode.name_key(spaced).replace("’", "'").replace("‘", "'").replace("ʼ", "'")
}
