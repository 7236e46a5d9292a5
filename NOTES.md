# Notes

## Open questions
There are none.

## Rules that always hold
### Who may do what
| | Student | Senior | Teacher |
|-|-|-|-|
| See their own record | yes | yes | has none |
| See every student's record, and the register | | yes | yes |
| See whose record an entry came from or went to | | yes | yes |
| Record someone else's recitation | | yes | yes |
| Strike out or move an entry that they made | | yes | yes |
| Strike out or move another listener's entry | | | yes |
| Enter and correct chapters | | | yes |
| Add people, appoint seniors and close accounts | | | yes |

Nobody joins by themselves, and someone who isn't signed in sees nothing. A senior whose appointment ends has only a student's rights, and their entries still stand.

### Names
- Two names are the same if they differ only in case, in spacing or in characters that aren't drawn. Accents and vowel marks tell names apart, and so do letters that only look alike, an apostrophe's shape and a stretched letter.
- Nobody is given the name of another open account, or a name that has nothing to see. An account isn't reopened until its name is free. Namesakes who are already saved stay until a teacher renames one.
- In a picker, Enter takes the student or the chapter whose whole name was typed, if it can be chosen. Failing that, it takes a student whose name begins that way, or a chapter whose number or whose name without its article was typed. Names that only contain those letters come last. The picker for chapters also ignores hyphens, spaces and apostrophes, and knows the Arabic article `ال`, even with an alif wasla.

### Codes
- Closing a teacher's account ends the codes that they gave, whoever those were for, and no code that another teacher gave. If a code was replaced, what counts is who gave the newest.
- A code that has ended is refused in the same words as any wrong one, and reopening the account doesn't bring it back.
- A code from an earlier release, whose giver isn't known, ends when any teacher's account is closed. If one is already closed when the upgraded server first starts, it ends then, and nobody is asked first.

### Entries
- Nobody records their own recitation.
- An entry carries its listener's name and the time when it was saved. Those and its verses never change, and it's never erased.
- A recitation may end in a later chapter, and is then one entry with every verse on the way. It runs forward, by chapter number, and 114 doesn't lead to 1. If a chapter on the way hasn't been entered, it's refused, with the first missing number.
- An entry that stands has only verses that its chapters have. A recording goes by the chapters as they are when it's saved, even if one was corrected while the form was open.
- An entry is struck out whole, once and for good. It then says who did that, when, and for what reason if one was given, and its student sees that too.
- A strike or a move is refused if the entry has been struck out or moved since its dialog was opened, even by the same person, and even if it has been moved back. The refusal says who did that.

### Moves and their lines
- An entry that stands can be moved any number of times, and always counts for exactly one student. It keeps every move: by whom, when, from whom and to whom.
- It's never moved to its own listener, even by a teacher, nor to the student who has it, a teacher or a closed account. It may come from a closed student's record. A move that's refused changes nothing.
- An entry never leaves a record without a line. While it's another student's, each record that it has left has one line for it, and if it comes back, it takes that line's place. README.md gives the one exception, for an earlier release's moves.
- A line gives the entry's verses, who heard them and when, and who last moved it away from that record, and when. It counts for nothing, even in "Last heard", and can't be struck out or moved.
- A line shows no strike, even to a teacher.
- Wherever an entry or its line is listed, teachers and seniors see every move, oldest first, with links to the two records.
- A student who isn't a senior never learns whose record an entry came from or went to. They see only who last moved an entry of theirs, and when, and their line shows nothing that happened after it left.
- Every list places an entry by its last move, if it has had one. A line is placed by the move that it gives, on the record and on its screen for each of the entry's chapters. The register has no lines.

### Chapters
- Each chapter has its own number, from 1 to 114, and up to 300 verses.
- No chapter is given the name of another. The refusal gives the other's number. Chapters that already share a name can keep it when they're corrected.
- No change to the chapters adds a verse to an entry that stands, takes one from it, or breaks its run. So even if a teacher confirms it:
  - A chapter's number can't change while such an entry runs on into it or out of it.
  - Its verse count can't change, up or down, while one runs on past its last verse. These two refusals say how many entries are in the way, and give the student and verses of one.
  - Its verse count can't go below the last verse that one has in it.
- An entry belongs to every chapter that it included when it was recorded, even once it's struck out. A chapter that has entries isn't removed.
- A chapter's entries never come under another number or name, even in another case, unless a teacher confirmed it. That goes by the entries that it has when it's saved. Changing only the verse count, or a chapter with no entries, asks nothing.

### Stretches and joins
- A verse counts as heard only if an entry that stands includes it.
- Two neighboring verses are joined only if a single entry that stands includes both, so ranges that merely touch stay separate. A chapter's last verse and verse 1 of the next number are neighbors like any others.
- A stretch runs on across chapters, and its length counts all its verses. A chapter is whole if one stretch includes all of it.
- The suggestion can always be recorded as one entry, which would unite the longest two neighboring stretches, and no shorter one would.
- Stretches that touch come first, however short, and then those with a gap of up to three verses. A gap may take in a whole short chapter, but never one that hasn't been entered.
- "The longest two" have the most heard verses between the two of them. The earliest pair wins a tie, by chapter and then by verse.

## Other rules
### Records and lists
- An entry that runs on is shown as "Al-Mulk 21 to Al-Qalam 5". The register and the record list it once, and each of its chapters lists it too.
- A record shows where each stretch that crosses chapters begins and ends, and each chapter shows whether it's joined to those beside it. It lists eight such stretches, and eight unheard joins, until the rest are asked for.
- The totals, the list of students and the form's preview all count the joins between chapters.
- Under "Joins nobody has heard", the small print keeps each chapter's name with its verses, unless they're too wide to fit together.
- "Last heard" goes by when each recitation was heard, and the register's list for one listener by who heard it, whoever has moved it since.
- An older page of a list that has become empty says "There are no older entries.", and still offers "Newest entries".

### Forms
- The form for recording shows each chosen chapter's last verse. It only asks for a second chapter once "It ends in a later chapter" is ticked, and its preview then gives the number of verses.
- "Wrong student" is beside every "Strike out". It offers only the students whom the entry can go to, and only "Move it" confirms.
- Adding a juz uses the Kufan counts (Hafs), and leaves alone any chapter that's already there. If it would repeat a name, it adds nothing, and names a chapter that's in the way.
- The question before a chapter is corrected gives its old and new number and name, and how many entries go with it, and says to add a different chapter instead. Declining saves nothing, and leaves the form open. If another entry is made while the page is asking, it asks again.

### People
- A student can be recorded, or have an entry moved to them, before they've ever signed in, and while they need a new code.
- Once their account is closed, a student can't be recorded, and the page doesn't offer it. They leave the list of students. Their record stays, with a link from People, and says that their account is closed.
- If the server's settings add a teacher while someone is called "Teacher", the new one is "Teacher 2", and so on.
- A session lasts twelve hours, since computers are shared.

### Codes and slips
- A code works once, within a week. A new code ends the old one, and the person's password.
- Before a teacher's account is closed, the page names the other open accounts whose codes will end. A code that's given while it's asking ends too, and doesn't hold up the closing.
- Someone whose code was ended by a closing shows as "Needs a new code" until any teacher gives one. That includes someone whose own account was closed and reopened before they used their code.
- Someone whose code has only run out shows as waiting to use it, and is named when its giver's account is closed.
- A code that ended at the upgrade is refused like any wrong one, except that a password that's too short is refused first.
- A slip stays on People until the teacher closes it, signs out or reloads the page. Several are shown in turn.
- A slip prints on one sheet, of A4 or Letter, with nothing of the screen behind it. Any other open dialog is printed by itself too.
