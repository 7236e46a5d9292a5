// How verses are written on every screen.
import ../../share/chain { Chain, Placed }
import ../../share/citations { Citation, Place }
import ../../share/stretches { Span }

// Such as "12–13", for a span that lies within the chapter.
pub fn range(placed: Placed, span: Span) -> Text {
  citations.range(placed.verse_at(span.first), placed.verse_at(span.last))
}

// Names a part of `whole`. Its chapters go without saying if all of `whole` lies in one.
pub fn part(chain: Chain, span: Span, whole: Span) -> Text {
  match only_chapter(chain, whole) {
    some(placed) => range(placed, span)
    none => chain.cite(span).text()
  }
}

pub fn only_chapter(chain: Chain, span: Span) -> Placed? {
  placed = try chain.chapter_at(span.first)
  if placed.span().includes(span) { placed } else { none }
}

pub fn verses(count: Int) -> Text { count.with_noun("verse", "verses") }

// A citation's text, for the eye. After any Arabic, whether that's the chapter's name or what comes
// before it, a range would otherwise be drawn as "13–12".
pub view Passage(citation: Citation, between: Str = "to") {
  Citation { from, to } = citation

  <span dir="ltr">
    if citation.runs_on() {
      <End place={from}/> " {between} " <End place={to}/>
    } else {
      <bdi>{from.chapter_name}</bdi> " {citations.range(from.verse, to.verse)}"
    }
  </span>
}

view End(place: Place) {
  <span class="place"><bdi>{place.chapter_name}</bdi> " {place.verse}"</span>
}
