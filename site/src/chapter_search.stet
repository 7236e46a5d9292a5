// Finding a chapter by what a listener types.
import ../../share/quran { Chapter }
import ../../src/chapters { ListedChapter }
import ./closeness { Closeness, Spelling }

pub fn label(chapter: Chapter) -> Text { "{chapter.number} {chapter.name}" }

// The closest come first, so Qaf comes before Al-Ahqaf. Ties stay in their order.
pub fn matches(chapters: [ListedChapter], typed: Str) -> List<ListedChapter> {
  wanted = Spelling(typed)
  wanted_letters = letters(wanted)
  found = chapters.filter(it => letters(Spelling(label(it.chapter))).contains(wanted_letters))
  found.sorted_by(it => closeness_of(it.chapter, wanted).rank())
}

// Two chapters' names may differ only in what `letters` ignores, so the very name comes first.
fn closeness_of(chapter: Chapter, typed: Spelling) -> Closeness {
  name = Spelling(chapter.name)
  if name.seen == typed.seen { return :same_name }
  if name.folded == typed.folded { return :but_for_accents }
  (wanted, parts) = (letters(typed), words(name))
  if wanted == parts.join("") or wanted == "{chapter.number}" { return :same_letters }
  for skipped in 1..parts.size {
    if wanted == parts[skipped..].join("") { return :but_for_article }
  }

  :contains
}

// It has no hyphens, spaces or apostrophes.
fn letters(text: Spelling) -> Text { words(text).join("") }

// A phone curls an apostrophe as it's typed, and a pasted name may have a scholar's ʿ or ʾ.
fn words(text: Spelling) -> List<Text> {
  var spaced = ""
  for character in text.folded.chars {
    match character {
      '\'' | '`' | '‘' | '’' | 'ʼ' | 'ʻ' | 'ʿ' | 'ʾ' => {}
      '-' | '‐' | '–' => spaced.push(' ')
      'ٱ' => spaced.push_char('ا')  // The Quran spells the article with an alif wasla.
      else => spaced.push_char(character)
    }
  }

  // Arabic writes the article as part of the next word.
  " {spaced}".replace(" ال", " ال ").words().list().map(word => Text(word))
}
