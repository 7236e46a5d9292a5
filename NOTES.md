# Notes

## Open questions
There are none.

## Rules that always hold
### Who may do what
| | Student | Senior | Teacher |
|-|-|-|-|
| See their own record | yes | yes | has none |
| See other students' records, and the register | | yes | yes |
| See whose record an entry came from or went to | | yes | yes |
| Record someone else's recitation | | yes | yes |
| Strike out or move an entry that they made | | yes | yes |
| Strike out or move another listener's entry | | | yes |
| Enter and correct chapters | | | yes |
| Add people, appoint seniors and close accounts | | | yes |

Nobody joins by themselves, and someone who isn't signed in sees nothing. A senior sees every student's record.

### Names
- No two open accounts have the same name, whatever its case, its spacing or any characters that aren't drawn. Nobody is given a name that has nothing to see. An account isn't reopened until its name is free. A new person may take a closed account's name. Namesakes who are already saved stay until a teacher renames one. Accents and vowel marks tell names apart, and so do different letters that look alike, such as the Arabic and Persian yeh, an apostrophe's shape and a stretched letter.
- If a student's or a chapter's whole name is typed, Enter picks that one, if it can be chosen. Whatever doesn't tell two names apart makes no difference to that, in the saved name or the typed one.

### Codes
- No code works once the account of the teacher who gave it has been closed, whoever it was for. It's refused in the same words as any wrong code, and reopening the account doesn't bring it back.
- Codes that other teachers gave still work. If a code was replaced, what counts is who gave the newest.
- A code from an earlier release, whose giver isn't known, ends when any teacher's account is closed. If one is already closed when the upgraded server first starts, it ends then, and nobody is asked first.

### Entries
- Nobody records their own recitation. So an entry is never moved to its own listener, even by a teacher.
- Only a teacher or an appointed senior records one, and it carries their name and the time.
- Only a teacher can strike out or move another listener's entry.
- An entry is never erased, and its verses, its listener and the time when it was heard never change. It can be struck out once, and then says who did that, and when.
- Until then it can be moved to another student, any number of times, and counts for exactly one. It keeps every move: by whom, when, from whom and to whom.
- An entry never leaves a record without a line that says who moved it, and when. While it's another student's, each record that it has left has one line for it. If it comes back, it takes the line's place.
- That line counts for nothing, even in "Last heard", and can't be struck out or moved.
- A student who isn't a senior never learns whose record an entry came from or went to. Their line shows nothing that happened after it left.
- A move from an earlier release, which didn't keep whom it came from, leaves no line.
- An entry isn't moved to the student who has it, to a teacher or to a closed account. It may come from a closed student's record.
- A move or a strike is refused if the entry has been moved or struck out since its dialog was opened, even if it has been moved back. The refusal says who did that.
- A move that's refused changes nothing.
- A recitation may end in a later chapter, and is then one entry with every verse on the way. It runs forward, by chapter number, and 114 doesn't lead to 1. If a chapter on the way hasn't been entered, it's refused, with the first missing number.
- A recording goes by the chapters as they are when it's saved. A listener isn't stopped if one is corrected while they're filling in the form.
- An entry that stands has only verses that its chapters have.
- An entry counts as one of every chapter that it included when it was recorded, even once it's struck out. A chapter that has entries isn't removed.

### Chapters
- No change to the chapters adds a verse to an entry that stands, takes one from it, or breaks its run.
- So while an entry that stands includes a chapter along with another, that chapter's number can't change, even if confirmed. If the entry runs on past its last verse, nor can its verse count, up or down. The refusal says how many entries are in the way, and gives the student and verses of one.
- Any other chapter's count can change, but not to below the last verse that an entry which stands has in it.
- A chapter's entries never come under another number or name unless a teacher confirmed it. That goes by the entries that it has when it's saved, even those that are struck out. Changing only the verse count, or a chapter with no entries, asks nothing.
- No chapter is given the name of another, compared as people's names are. The refusal gives the other's number. Chapters that already share a name stay, and can still be corrected.

### Stretches and joins
- A verse counts as heard only if an entry that stands includes it.
- A chapter's last verse and verse 1 of the next number are neighbors like any others.
- Two neighboring verses are joined only if a single entry that stands includes both, within a chapter or between two. Ranges that merely touch stay separate, and so do chapters that were heard separately.
- A stretch runs on across chapters, and its length counts all its verses. A chapter is whole if one stretch includes all of it.
- The suggestion can always be recorded as one entry, which would unite the longest two neighboring stretches, and no shorter one would.
- Stretches that touch come first, however short, and then those with a gap of up to three verses. A gap may take in a whole short chapter, but never one that hasn't been entered.
- "The longest two" have the most heard verses between the two of them. The earliest pair wins a tie, by chapter and then by verse.

## Other rules
- An entry that runs on is shown as "Al-Mulk 21 to Al-Qalam 5". The register and the record list it once, and each of its chapters lists it too. It's struck out whole.
- The form only asks for a second chapter once "It ends in a later chapter" is ticked, and its preview then gives the number of verses.
- A record shows where each stretch that crosses chapters begins and ends, and each chapter shows whether it's joined to those beside it. The totals, the list of students and the form's preview all count the joins between chapters. A record lists eight such stretches, and eight unheard joins, until the rest are asked for.
- An entry is dated when it's saved, and can't be backdated. Striking it out is final, and the student sees who did it and any reason.
- "Wrong student" is beside every "Strike out". It offers only the students whom the entry can go to, including those who have never signed in. Enter picks the one whose name was typed, and else one whose name begins that way, before any whose name only contains those letters. Only "Move it" confirms.
- Every list places a moved entry by when it was last moved. "Last heard" goes by when each recitation was heard, and the register's list for one listener by who heard it.
- The line for an entry that has left a record gives its verses, who heard them and when, and who last moved it away from that record, and when. It's placed by that move, on the record and on its screen for each of the entry's chapters. It shows no strike, even to a teacher. The register has no such lines, and lists an entry once.
- Wherever an entry or its line is listed, teachers and seniors see every move, oldest first, with links to the two records. A student sees only who last moved an entry of theirs, and when.
- An older page of a list that has become empty says "There are no older entries.", and still offers "Newest entries".
- Someone's own move, from another tab, makes their open dialog out of date just as anyone else's does.
- Under "Joins nobody has heard", the small line keeps each chapter's name with its verses, unless they're wider than the line.
- A senior whose appointment ends can no longer strike out or move their entries, which still stand.
- A student can be recorded before they've ever signed in, but not once their account is closed, and the page doesn't offer it. They then leave the list of students, and their record stays, with a link from People, and says that their account is closed.
- Each chapter has its own number, from 1 to 114, and up to 300 verses. Adding a juz uses the Kufan counts (Hafs), and leaves alone any chapter that's already there. If it would repeat a name, it adds nothing, and names a chapter that's in the way.
- The question before a chapter is corrected gives its old and new number and name, and how many entries go with it, and says to add a different chapter instead. Even a change of case asks. Declining saves nothing, and leaves the form open. If another entry is made while the page is asking, it asks again.
- In the form for recording, Enter picks the chapter whose number or name was typed, with or without its article, before any whose name only contains those letters. It ignores hyphens, spaces and apostrophes. In Arabic the article is `ال`, which may have an alif wasla. The form shows each chosen chapter's last verse.
- A teacher's role never changes, and a student doesn't become a teacher.
- If the server's settings add a teacher while someone is called "Teacher", the new one is "Teacher 2", and so on.
- Codes go on paper, and a teacher whose account is open is trusted with them.
- A code works once, within a week. A new code ends the old one, and the person's password.
- Before a teacher's account is closed, the page names the other open accounts whose codes will end, and not the accounts that they added. A code that's given while it's asking ends too, and doesn't hold up the closing.
- Someone whose code was ended by a closing shows as "Needs a new code" until any teacher gives one, and can still be recorded. That includes someone whose own account was closed and reopened before they used their code.
- A code that ended at the upgrade is refused like any wrong one, except that a password that's too short is refused first.
- Someone whose code has only run out still shows as waiting to use it, and is named when its giver's account is closed.
- A slip stays on People until the teacher closes it, signs out or reloads the page. Several are shown in turn.
- A slip prints on one sheet, of A4 or Letter, with nothing of the screen behind it. Any other open dialog is printed by itself too.
- A session lasts twelve hours, since computers are shared.
