// What an entry would do to a chapter's stretches, in words, for a listener to read before saving.
import ../../share/quran { Verse }
import ../../share/stretches { Span, stretches_of }
import ./wording { range }

pub fn describe(stretches: [Span], heard: Span) -> Text {
  made = stretches_of(stretches + [heard]).first_where(stretch => stretch.has(heard.first))
    else panic("every verse that's recited is in a stretch")

  match stretches.filter(stretch => made.has(stretch.first)) {
    [] => "This begins a new stretch."
    [only] if only == made => "This is revision within {range(only)}."
    [only] => "This extends {range(only)} to {range(made)}."
    [before, after] => "This unites {range(before)} and {range(after)}."
    several => "This unites {several.size} stretches into {range(made)}."
  }
}

// A warning for each stretch that the recitation touches without joining.
pub fn missed_joins(stretches: [Span], heard: Span) -> List<Text> {
  stretches.filter_map(stretch => {
    if stretch.last + 1 == heard.first { return stays_unheard(stretch.last) }
    if heard.last + 1 == stretch.first { stays_unheard(heard.last) } else { none }
  })
}

fn stays_unheard(verse: Verse) -> Text { "The join from {verse} into {verse + 1} stays unheard." }
