// Finding a chapter by what a listener types.
import text_search
import ../../share/quran { Chapter }
import ../../src/chapters { ListedChapter }

pub fn label(chapter: Chapter) -> Text { "{chapter.number} {chapter.name}" }

// Enter picks the first, so a chapter that's been named in full comes before any that only contain
// those letters, as Al-Ahqaf does Qaf. The rest stay in their order.
pub fn matches(chapters: [ListedChapter], typed: Str) -> List<ListedChapter> {
  wanted = text_search.fold(typed.trim())
  found = chapters.filter(it => text_search.contains(label(it.chapter), wanted))
  found.sorted_by(it => distance(it.chapter, wanted))
}

fn distance(chapter: Chapter, wanted: Str) -> Int {
  name = text_search.fold(chapter.name.trim())
  if wanted == name or wanted == "{chapter.number}" { return 0 }
  is_without_article = name.ends_with("-{wanted}")
  if is_without_article { 1 } else { 2 }
}
