# Joining the Passages

A boarding school's record of Quran memorization, which tracks the joins between passages as carefully as the passages themselves. Teachers and appointed seniors record each range of verses that they hear without a slip, which may run on into later chapters, and can move an entry that went on the wrong student's record, which keeps a line to say so. Students see their unbroken stretches, the joins that nobody has heard, and the short recitation that would unite the most. NOTES.md has the rules.

Two limits:
- A move that an earlier release saved leaves no line, and doesn't say whom the entry came from. That release kept only an entry's last move.
- A new person may take a closed account's name. Their entries then read alike, until a teacher renames one of the two.

## Starting it
    TEACHER_USERNAME=ustadh TEACHER_PASSWORD='a long password' stet run --watch

Open http://127.0.0.1:8081 and sign in. Enter the chapters, or add a whole juz at once, and then add your students. Each gets a slip with a code for choosing their password, so nobody needs email. That command and the tests need Node 22.15 or later, and the tests also need Chromium and Python.

The server is in src/, the page in site/, and the working out of stretches and joins in share/. Begin with share/chain.stet, share/stretches.stet, src/state.stet and src/access.stet. To check a change, run `stet prove --thorough` and `stet test --thorough --scripts`.

## What's proved
A *listener* is a teacher or an appointed senior. An *entry* is one recorded recitation, and it *stands* until it's struck out. A *line* is what a record keeps of an entry that has been moved away.

The proofs take Stet's store and its accounts on trust, including who is signed in and with what role. They say nothing of a call that panics, which saves nothing. Those about an entry's chapters and verses start from an empty school, so data that's restored or edited outside the app isn't checked, and upgrading older entries is only tested.

### Of every change to the data, even by code that's added later
- **Entries.** Nobody records their own recitation, and no entry is moved to its listener. Only a listener records one, under their own name and the time. An entry is never erased, and has exactly one student. While it stands it can be moved or struck out, and nothing else about it ever changes. It keeps who struck it out, and when. Only a teacher strikes out or moves another listener's entry.
- **Moves.** Every move is saved with who made it, when, and whose record the entry left, and none is ever dropped or changed. What's saved for a record's line changes only when the entry leaves that record again. That the record then lists the line is only tested.
- **Chapters.** Only a teacher changes one, and none is given the name of another. Every entry's chapters exist. While an entry stands, its chapters follow one another by number and have all of its verses, and no change adds a verse to it or takes one away.
- **Accounts.** Only a teacher adds a person, makes or ends a senior's appointment, gives a code, or closes or reopens an account. Nobody closes their own. A teacher stays a teacher, and nobody becomes one after they've been added. A teacher who has a password isn't given a code. The proof stops at the calls to Stet's accounts, in src/account_changes.stet, and leaves out the teacher who comes from the settings.
- **Codes.** Each code for choosing a password is saved with the teacher who gave it. Closing a teacher's account marks as ended every unused code that they gave, and every one whose giver isn't known. A closing marks no other code, except the closed account's own. That a marked code is then refused, and stays so, is only tested.
- **Names.** Only a teacher gives one. Nobody is given the name of another open account, and no account reopens while another that's open has its name. Which spellings count as the same name, for people or for chapters, is only tested.

### Of the server's calls as they are today
A query that's added later needs a sign-in too, but could still give away how many entries a student has, in which chapters, and who heard them, or whose record an entry came from. Only the tests look for that.
- **Who sees what.** Every call needs a sign-in, except signing in or out and using a code. A student's record and entries go to that student, seniors and teachers, and are refused to anyone else. That a student's list has only their entries, and lines for those that have left them, is checked on every call. The register, the list of students and their names go only to listeners, and the list of people only to teachers.
- **A recitation is accepted** exactly if a listener records it for another student whose account is open, it runs forward between verses that exist, and every chapter on the way has been entered. It's saved as it was sent, and changes no other entry.
- **A strike is accepted** exactly if it's by a teacher or by the senior who heard the entry, and the entry stands and hasn't been moved since they saw it. No other entry changes.
- **A move is accepted** exactly if a strike would be, and it's to another student whose account is open and who wasn't the entry's listener. That student then has the entry in place of the other, and no other entry changes. A move that's refused changes nothing. Finding the student by name is only tested.
- **"Since they saw it"** goes by the id of the entry's last move, which the page sends. That it sends the one from when the dialog opened, and that each move has a new id, are only tested.
- **A chapter's entries keep their number and name** when it's corrected, unless the call confirms exactly as many entries as it has, struck out or not. Adding a chapter or a juz changes none that's there. That the page only confirms once the teacher has agreed is only tested.
- **A record** is worked out from all of that student's saved entries, and nobody else's, so a line adds no verse or join. A verse is heard exactly if an entry that stands has it. It's joined to the next exactly if a single such entry has both, within a chapter or between two. A stretch has only verses of chapters that have been entered, and each chapter is in the record once, in order.
- **The list of students** has a line for each one that the page asks for, whose totals and suggestion are those of their record. Choosing whom to ask for is only tested. "Last heard" is the time of an entry of theirs that stands, and that it's the latest is only tested.
- **A listed entry** has the student, first and last chapter and verse, listener, times and reason that were saved. Who struck it out or moved it, the names shown, the order, the filters and that no entry is left out are only tested.
- **A listed line** is for an entry that has left that record and is now another's. It has the entry's verses, listener and time, and the time of the last move away from that record. It has no strike, and doesn't offer a strike or a move. Who it says moved it, its place in the list and that it's there just once are only tested.
- **The moves of a listed entry or line** go to teachers and seniors, all of them and in order, each with its time, from whom and to whom. A student who isn't a senior is given none of those, and each entry or line in their list has them as its student. Who made each move, and that the names shown, the page's cursor and the refusals identify no other student, are only tested.

### Of stretches and joins
- **An unheard join** is found exactly where two neighboring verses are heard but not joined, and just once.
- **The totals** count each heard verse once, in the record and in a chapter. A chapter is called whole exactly if one stretch includes its first verse and its last. Counting the whole chapters and finding the longest stretch are only tested.
- **There's a suggestion** exactly if five verses or fewer would unite two neighboring stretches. It's the best such pair: those that touch come first, then the longest two, then the earlier chapter and verse. A recitation unites the pair exactly if it includes the suggested verses. Those can always be recorded as one entry, so they never cross a chapter that hasn't been entered.

## What's checked as it runs
- Each rule in `State.rules` is also checked at every change, which isn't saved if one is broken.
- The store refuses two chapters with one number, and the types refuse a number, a count or a name that's out of range.

## What's only tested
- Everything on the page, including how it adds up and draws what's proved above, which chapter or student its pickers find, its preview of an entry, whom it offers to record or to move an entry to, and whose account it says is closed. The pickers are tried on generated spellings of names that are easily mixed up, and on every chapter's Arabic name.
- That a slip takes one sheet, with nobody else's name. test/slips.py prints it in Chromium, and no other browser has been tried.
- What a code, a password and a closed account do, and how long codes and sessions last. Generated orders of giving, using, closing, reopening and restarting are compared with a plain model, which also checks who is named before a closing and who then needs a new code. So are generated changes to the chapters.
- Which missing chapter a refusal gives, how many entries it says are in a correction's way, and whose it names. Generated recordings, moves, strikes and corrections are compared with a model that walks verse by verse, in src/entries_model.tests, which also checks that no harmless correction is refused, and what each record lists.
- Starting on an earlier release's data, with codes whose giver isn't known, chapters that share a name, entries that each lie in one chapter, and a move that doesn't say whom it came from.
- That a teacher's valid change to a chapter or a person is accepted and does what was asked, such as appointing a senior, and that a teacher from the settings gets a name of their own.
- That no reply or refusal tells a student whether another was heard, in what, or by whom, or had an entry moved. Nor does one tell them whose record an entry of theirs came from or went to, or what became of it. That doesn't cover timing, or the counter in an entry's or a move's id, which hints at how busy the whole school has been.
- Races, each in over a hundred orders, and generated calls from three computers at once, against a plain model in src/races_model.tests.
- Lost replies, crashes and restarts.
- The standard verse counts, but only by their totals for the Quran and its last two juz.
- Size. With `STUDENTS=300`, test/large_school.py makes 200,000 entries. The server took about 150 MB, and 0.2 s to list the students.

## Stet's parts
Tables are extra/data_table, and the dialogs, menus, toasts and the pickers for chapters and students are Stet's widgets. Entries are a plain list and not a data table, since they have just one order and are paged by a cursor, which new entries can't shift. The beads and the threads between chapters have a legend in place of tooltips, which need a pointer or a keyboard.

## Putting it online
Stet's pages are experimental, and `stet doc KNOWN.pages` lists their known bugs.

For a hosting service, run `stet release --verify --target x86_64-linux-gnu` and then `stet deploy docker`, which adds a Dockerfile and out/backup. Ship everything in out/, and give it these settings. `stet doc DEPLOY BACKUPS` has the rest.
- HOST=0.0.0.0 serves other machines, and PORT is 8080 by default. HOSTS lists the names that people call it by, separated by commas, such as notes.example.com or a router's nas.lan or nas.fritz.box. The server refuses any other, apart from an address or a local name such as localhost.
- STET_BEHIND_PROXY=https says that a proxy in front of it handles TLS. With no proxy, as on a local network, set it to `none`. Passwords and cookies then travel unencrypted.
- DATA is the folder that it saves in, which has to be on a disk that lasts. After the first start, set DATA_THERE=1, so that it won't start empty if that disk is missing. Back it up with `out/backup --from FOLDER --to NEW_FOLDER`, and never with cp.
- TEACHER_USERNAME and TEACHER_PASSWORD add a teacher. A teacher's forgotten password can't be replaced, so another teacher adds a new account for them, or a new username here does.

Teachers hand out the codes for choosing a password, so could sign in as a student, a senior or a teacher who hasn't used their code yet. Any teacher can close another's account, which ends the unused codes that they gave. A password that was already chosen stays, and nobody can tell who really chose it. So a teacher who used a code before they left can still sign in as that person. If in doubt, give a student or a senior a new code, or close that teacher's account too.

An earlier release refuses the data once this one has moved an entry, and one from before recitations ran on does once any has been saved. So back it up before you upgrade. Coming from that older one, chapters that were recorded separately then show an unheard join between them.
