// How well a name fits what was typed in a picker.
import text_search
import ../../share/names { as_seen }

// Both pickers list names in this order, and Enter picks the first. A step that's for one picker is
// skipped by the other.
pub type Closeness =
  | same_spelling    // for students, since an earlier release may have saved namesakes
  | same_name        // by the rule for names
  | but_for_accents  // for chapters
  | same_letters     // for chapters, whose number will do too
  | but_for_article  // for chapters
  | begins_with      // for students
  | contains

pub fn Closeness.rank(self) -> Int { Int(self) }

// A name, or what was typed, in the forms that are compared. `folded` also has no accents.
pub data Spelling { exact: Text, seen: Text, folded: Text }

pub fn Spelling.new(text: Str) -> Spelling {
  seen = as_seen(text)
  folded = text_search.fold(seen)
  Spelling { exact: text, seen, folded }
}
