// Finding a chapter by what a listener types.
import text_search
import ../../share/names { as_seen }
import ../../share/quran { Chapter }
import ../../src/chapters { ListedChapter }

pub fn label(chapter: Chapter) -> Text { "{chapter.number} {chapter.name}" }

// Enter picks the first, so a chapter that's been named in full comes before any that only contain
// those letters, as Al-Ahqaf does Qaf. The rest stay in their order.
pub fn matches(chapters: [ListedChapter], typed: Str) -> List<ListedChapter> {
  wanted = letters(typed)
  found = chapters.filter(it => letters(label(it.chapter)).contains(wanted))
  found.sorted_by(it => distance(it.chapter, typed))
}

// Two chapters' names may differ only in what's ignored, so the very name comes first.
fn distance(chapter: Chapter, typed: Str) -> Int {
  if as_seen(typed) == as_seen(chapter.name) { return 0 }
  if folded(typed) == folded(chapter.name) { return 1 }
  (wanted, name) = (letters(typed), words(chapter.name))
  if wanted == name.join("") or wanted == "{chapter.number}" { return 2 }
  for skipped in 1..name.size {
    if wanted == name[skipped..].join("") { return 3 }  // It was typed without its article.
  }

  4
}

fn folded(text: Str) -> Text { text_search.fold(as_seen(text)) }

fn letters(text: Str) -> Text { words(text).join("") }

// A phone curls an apostrophe as it's typed, and a pasted name may have a scholar's ʿ or ʾ.
fn words(text: Str) -> List<Text> {
  var spaced = ""
  for character in folded(text).chars {
    match character {
      '\'' | '`' | '‘' | '’' | 'ʼ' | 'ʻ' | 'ʿ' | 'ʾ' => {}
      '-' | '‐' | '–' => spaced.push(' ')
      'ٱ' => spaced.push_char('ا')  // The Quran spells the article with an alif wasla.
      else => spaced.push_char(character)
    }
  }

  // Arabic writes the article as part of the next word.
  " {spaced}".replace(" ال", " ال ").words().list().map(word => Text(word))
}
