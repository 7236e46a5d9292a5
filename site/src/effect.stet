// What an entry would do to a student's stretches, in words, for a listener to read before saving.
import ../../share/chain { Chain }
import ../../share/stretches { Position, Span, stretches_of }
import ./wording { only_chapter, part }

pub fn describe(chain: Chain, stretches: [Span], heard: Span) -> Text {
  made = stretches_of(stretches + [heard]).first_where(stretch => stretch.has(heard.first))
    else panic("every verse that's recited is in a stretch")

  whole = part(chain, made, made)
  match stretches.filter(stretch => made.has(stretch.first)) {
    [] => "This begins a new stretch."
    [only] if only == made => "This is revision within {whole}."
    [only] if only_chapter(chain, made) is none =>
      "This extends {part(chain, only, made)}, making {whole}."
    [only] => "This extends {part(chain, only, made)} to {whole}."
    [before, after] => "This unites {part(chain, before, made)} and {part(chain, after, made)}."
    several => "This unites {several.size} stretches into {whole}."
  }
}

// A warning for each stretch that the recitation touches without joining.
pub fn missed_joins(chain: Chain, stretches: [Span], heard: Span) -> List<Text> {
  stretches.filter_map(stretch => {
    if stretch.last + 1 == heard.first { return stays_unheard(chain, stretch.last, heard) }
    if heard.last + 1 == stretch.first { stays_unheard(chain, heard.last, heard) } else { none }
  })
}

fn stays_unheard(chain: Chain, edge: Position, heard: Span) -> Text {
  whole = Span { first: min(heard.first, edge), last: max(heard.last, edge + 1) }
  from = part(chain, Span { first: edge, last: edge }, whole)
  into = part(chain, Span { first: edge + 1, last: edge + 1 }, whole)
  "The join from {from} into {into} stays unheard."
}
