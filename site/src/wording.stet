// How verses are written on every screen.
import ../../share/citations { Citation }
import ../../share/stretches { Span }

pub fn range(span: Span) -> Text { citations.range(span.first, span.last) }

pub fn verses(count: Int) -> Text { count.with_noun("verse", "verses") }

// A citation's text, for the eye. After any Arabic, whether that's the chapter's name or what comes
// before it, a range would otherwise be drawn as "13–12".
pub view Passage(citation: Citation) {
  Citation { from, to } = citation

  <span dir="ltr">
    <bdi>{from.chapter_name}</bdi>
    if citation.runs_on() {
      " {from.verse} to " <bdi>{to.chapter_name}</bdi> " {to.verse}"
    } else {
      " {citations.range(from.verse, to.verse)}"
    }
  </span>
}
