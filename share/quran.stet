// What a chapter is. A form shows the message that follows each `where`.
import json { Json }

// The longest chapter has 285 to 287 verses, depending on the tradition of counting.
pub const max_verses = 300

pub type ChapterNumber = Int where 1 <= it <= 114, "Enter a number from 1 to 114."
pub type Verse = Int where 1 <= it <= max_verses, "Enter the number of a verse."
pub type VerseCount = Int where 1 <= it <= max_verses, "Enter a count from 1 to 300."

pub type ChapterName = Text
  where not it.is_blank() and it.char_count() <= 60, "Enter a name of up to 60 characters."

pub data Chapter { number: ChapterNumber, name: ChapterName, verse_count: VerseCount }

// Everyone may see all of a chapter, so the page gets it just as it's saved.
pub Chapter is Json
