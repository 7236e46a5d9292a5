expect ChapterNumber.of(each(1, 114)) is not none
expect ChapterNumber.of(each(0, 115)) is none
expect VerseCount.of(each(1, 300)) is not none
expect VerseCount.of(each(0, 301)) is none
