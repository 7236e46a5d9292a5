// How verses are written on every screen.
import ../../share/joins { Join }
import ../../share/stretches { Span }

pub fn range(span: Span) -> Text {
  if span.length() == 1 { "{span.first}" } else { "{span.first}–{span.last}" }
}

pub fn verses(count: Int) -> Text { count.with_noun("verse", "verses") }

// Such as "Al-Mulk 12–13".
pub fn passage(chapter_name: Str, span: Span) -> Text { "{chapter_name} {range(span)}" }

// The same, for the eye. After any Arabic, whether that's the chapter's name or what comes before
// it, the range would otherwise be drawn as "13–12".
pub view Passage(chapter_name: Str, span: Span) {
  <span dir="ltr"><bdi>{chapter_name}</bdi> " {range(span)}"</span>
}
