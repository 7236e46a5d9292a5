// Names that are easily mixed up, and the ways to write one that don't make it another (NOTES.md).
import unicode

// No two are the same name.
pub const similar_names: List<Text> = [
  "Abd al-Ali", "Ali Khan", "Alim", "Alī", "Ali", "Al Mulk", "Al-Mulk", "Hasán", "Hasan", "Sa’d",
  "Sa'd", "Ṣād", "Sad", "عبد العلي", "عـلي", "عَلي", "علی", "علي",
]

pub type Quirk =
  | space_before
  | space_after
  | doubled_spaces
  | no_break_spaces
  | upper_case
  | lower_case
  | mark_of_direction
  | soft_hyphen
  | separate_accents
  | shaped_letters  // as when they're copied from a PDF

pub type Quirks = List<Quirk> where it.size <= 3

pub fn spelled(name: Str, quirks: Quirks) -> Text {
  var text = Text(name)
  for quirk in quirks { text = with_quirk(text, quirk) }
  text
}

table with_quirk(name: Str, quirk: Quirk) -> Text {
  _ | :space_before      => " {name}"
  _ | :space_after       => "{name} "
  _ | :doubled_spaces    => name.replace(" ", "  ")
  _ | :no_break_spaces   => name.replace(" ", "\u{a0}")
  _ | :upper_case        => unicode.upper(name)
  _ | :lower_case        => unicode.lower(name)
  _ | :mark_of_direction => "\u{200f}{name}"
  _ | :soft_hyphen       => name.replace("l", "l\u{ad}")
  _ | :separate_accents  => unicode.nfd(name)
  _ | :shaped_letters    => name.replace("ل", "\u{fee0}").replace("S", "\u{ff33}")
}
