// How a run of verses is named, by the server and on every screen.
import ./quran { Verse }

pub data Place { chapter_id: Text, chapter_name: Text, verse: Verse }

// It includes both of its ends.
pub data Citation { from: Place, to: Place }

pub fn Citation.runs_on(self) -> Bool { @from.chapter_id != @to.chapter_id }

// Such as "Al-Mulk 12–13", or "Al-Mulk 21 to Al-Qalam 5".
pub fn Citation.text(self) -> Text {
  if @runs_on() { return "{@from.text()} to {@to.text()}" }
  "{isolated(@from.chapter_name)} {range(@from.verse, @to.verse)}"
}

pub fn Place.text(self) -> Text { "{isolated(@chapter_name)} {@verse}" }

pub fn range(first: Int, last: Int) -> Text {
  if first == last { "{first}" } else { "{first}–{last}" }
}

// An Arabic name would turn around the numbers that follow it. This does for text what <bdi> does.
pub fn isolated(name: Str) -> Text {
  if name.is_ascii() { name } else { "\u{2068}{name}\u{2069}" }
}
