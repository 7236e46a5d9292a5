// How verses are written on every screen.
import ../../share/joins { Join }
import ../../share/stretches { Span }

pub fn range(span: Span) -> Text {
  if span.length() == 1 { "{span.first}" } else { "{span.first}–{span.last}" }
}

pub fn verses(count: Int) -> Text { count.with_noun("verse", "verses") }

// Such as "Al-Mulk 12–13".
pub fn passage(chapter_name: Str, span: Span) -> Text { "{chapter_name} {range(span)}" }

// What to recite to make a join.
pub fn bridge(join: Join) -> Text { passage(join.chapter.name, join.bridge()) }
