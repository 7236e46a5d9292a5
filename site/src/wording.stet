// How verses are written on every screen.
import ../../share/joins { Join }
import ../../share/stretches { Span }

pub fn range(span: Span) -> Text {
  if span.length() == 1 { "{span.first}" } else { "{span.first}–{span.last}" }
}

pub fn verses(count: Int) -> Text { count.with_noun("verse", "verses") }

// What to recite to make a join, such as "Al-Mulk 12–13".
pub fn bridge(join: Join) -> Text { "{join.chapter.name} {range(join.bridge())}" }
