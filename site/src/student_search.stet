// Finding a student by what a listener types.
import text_search
import unicode
import ../../share/names { as_seen }
import ../../src/register { Named }
import ./closeness { Closeness, Spelling }

pub fn label(student: Named) -> Text { unicode.words(student.name).join(" ") }

// The closest come first, so Ali comes before Alī and Alim, and they come before Abd al-Alim. Ties
// are in alphabetical order.
pub fn matches(students: [Named], typed: Str) -> List<Named> {
  wanted = Spelling(typed)
  found = students.filter(it => text_search.contains(as_seen(it.name), wanted.seen))
  found.sorted_by(it => {
    name = Spelling(it.name)
    (closeness_of(name, wanted).rank(), name.folded)
  })
}

fn closeness_of(name: Spelling, typed: Spelling) -> Closeness {
  if name.exact == typed.exact.trim() { return :same_spelling }
  if name.seen == typed.seen { return :same_name }
  if name.folded.starts_with(typed.folded) { :begins_with } else { :contains }
}
