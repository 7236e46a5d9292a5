# Joining the Passages

This web app is a boarding school's record of Quran memorization. Students often know two passages well, yet stumble when going from one into the next, so it tracks the joins between passages as carefully as the passages themselves.

A teacher or an appointed senior student records each range of verses that they hear without a slip. Two neighboring verses are joined only if a single recitation included both. Each student sees their unbroken stretches, the joins that nobody has heard, and the short recitation that would unite the most. NOTES.md has the rules.

## From an empty school to one stretch
You need Stet, and Node 22.15 or later. Start the server from this folder:

    TEACHER_USERNAME=ustadh TEACHER_PASSWORD='a long password' stet run --watch

1. Open http://127.0.0.1:8081, and sign in with that username and password.
2. Press **Chapters**, and then **Add a chapter**. Enter the number `67`, the name `Al-Mulk` and the verse count `30`, and press **Add**. A real school can add a whole juz at once, from **Add several**.
3. Press **People**, and then **Add a person**. Enter the name `Yusuf` and the username `yusuf`, and press **Add**. His slip has a code with which he can choose a password, so nobody needs email. Press **Done**.
4. Press **Students**, then **Yusuf**, and then **Record a recitation**. Type `mulk` and press Enter to pick the chapter. Enter the verses `1` and `10`, and press **Record**.
5. Record the verses `11` to `20` in the same way. Yusuf now has 20 verses, but in two stretches, and the join "Al-Mulk 10 into 11" is listed as unheard. Under "Recite next", his record suggests "Al-Mulk 10–11".
6. Press **I heard this**, and then **Record**. No join is left unheard, and Yusuf has one stretch, Al-Mulk 1–20.

A recitation may also run on into later chapters. If an entry is wrong, press **Strike out** beside it, and if it went on the wrong record, press **Wrong student** to move it.

## Working on it
The server is in src/, the page is in site/, and stretches and joins are worked out in share/. Begin with share/chain.stet, share/stretches.stet, src/state.stet and src/access.stet. AGENTS.md says what to take care over, and where each rule is tested.

To check a change, run `stet prove --thorough` and then `stet test --thorough --scripts`. The tests need Chromium and Python as well as Node.

The code and these documents use a few words in one sense each.
- A *listener* is a teacher or an appointed senior.
- An *entry* is one recorded recitation, and it *stands* until it's struck out.
- A *move* gives an entry to another student, and leaves a *line* on the record that it came from.
- The *chain* is all the chapters laid end to end, and a *position* is a verse's place on it.

## What's proved
The proofs take Stet's store and its accounts on trust, including who is signed in and with what role. They say nothing of a call that panics, which saves nothing. Those about an entry's chapters and verses start from an empty school, so they don't cover data that's upgraded, restored or edited outside the app.

### Of every change to the data, even by code that's added later
- **Entries.** Nobody records their own recitation, and no entry is moved to its listener. Only a listener records one, under their own name and the time. An entry is never erased, and has exactly one student. While it stands it can be moved or struck out, and nothing else about it ever changes. It keeps who struck it out, and when. Only a teacher strikes out or moves another listener's entry.
- **Moves.** Every move is saved with who made it, when, and whose record the entry left, and none is ever dropped or changed. What's saved for a record's line changes only when the entry leaves that record again.
- **Chapters.** Only a teacher changes one, and none is given the name of another. Every entry's chapters exist. While an entry stands, its chapters follow one another by number and have all of its verses, and no change adds a verse to it or takes one away.
- **Accounts.** Only a teacher adds a person, makes or ends a senior's appointment, gives a code, or closes or reopens an account. Nobody closes their own. A teacher stays a teacher, and nobody becomes one after they've been added. A teacher who has a password isn't given a code. The proof stops at the calls to Stet's accounts, in src/account_changes.stet, and leaves out the teacher who comes from the settings.
- **Codes.** Each code for choosing a password is saved with the teacher who gave it. Closing a teacher's account marks as ended every unused code that they gave, and every one whose giver isn't known. A closing marks no other code, except the closed account's own.
- **Names.** Only a teacher gives one. Nobody is given the name of another open account, and no account reopens while another that's open has its name.

### Of the server's calls as they are today
- **Who sees what.** Every call needs a sign-in, except signing in or out and using a code. A student's record and entries go to that student, seniors and teachers, and are refused to anyone else. The register, the list of students and their names go only to listeners, and the list of people goes only to teachers.
- **A recitation is accepted** exactly if a listener records it for another student whose account is open, it runs forward between verses that exist, and every chapter on the way has been entered. It's saved as it was sent, and changes no other entry.
- **A strike is accepted** exactly if it's by a teacher or by the senior who heard the entry, the entry stands, and the call gives the id of its last move, if it has had one. No other entry changes.
- **A move is accepted** exactly if a strike would be, and it's to another student whose account is open and who wasn't the entry's listener. That student then has the entry in place of the other, and no other entry changes. A move that's refused changes nothing.
- **A chapter's entries keep their number and name** when it's corrected, unless the call confirms exactly as many entries as it has, struck out or not. Adding a chapter or a juz changes none that's there.
- **A record** is worked out from all of that student's saved entries, and nobody else's, so a line adds no verse or join. A verse is heard exactly if an entry that stands has it. It's joined to the next exactly if a single such entry has both, within a chapter or between two. A stretch has only verses of chapters that have been entered, and each chapter is in the record once, in order.
- **The list of students** has a row for each one that the page asks for, whose totals and suggestion are those of their record. "Last heard" is the time of an entry of theirs that stands.
- **A listed entry** has the student, first and last chapter and verse, listener, times and reason that were saved.
- **A listed line** is for an entry that has left that record and is now another's. It has the entry's verses, listener and time, and the time of the last move away from that record. It has no strike, and doesn't offer a strike or a move.
- **The moves of a listed entry or line** all go to teachers and seniors, in order, each with its time, from whom and to whom. A student who isn't a senior is given at most one move, without from whom or to whom. That's the last move of an entry that's theirs, or the one that left a line. Each entry or line in their list has them as its student.

### Of stretches and joins
- **An unheard join** is found exactly where two neighboring verses are heard but not joined, and just once.
- **The totals** count each heard verse once, in the record and in a chapter. A chapter is called whole exactly if one stretch includes its first verse and its last.
- **There's a suggestion** exactly if five verses or fewer would unite two neighboring stretches. It's for the best such pair: those that touch come first, then the longest two, then the earlier chapter and verse. A recitation unites the pair exactly if it includes the suggested verses. Those can always be recorded as one entry, so they never cross a chapter that hasn't been entered.

## What's checked as it runs
- Each rule in `State.rules` is also checked at every change, which isn't saved if one is broken.
- The store refuses two chapters with one number, and the types refuse a number, a count or a name that's out of range.
- Every call for a student's list checks that it has only their entries, and lines for those that have left them.

## What's only tested
- **The page.** Nothing that it does is proved, including how it adds up and draws what's proved above. The tests read back its previews, whom it offers to record or to move an entry to, and whose account it says is closed. They check that it asks for the right students, that it sends the last move from when a dialog opened, and that it confirms a chapter's correction only once the teacher has agreed. They also follow the example above.
- **Names.** The tests check which spellings count as the same name, for people and for chapters, and that a teacher from the settings gets a name of their own. The pickers are tried on generated spellings of names that are easily mixed up, and on every chapter's Arabic name.
- **Lists.** The tests check their order and filters, that no entry is left out, and that a record lists each of its lines just once and in the right place. They check the names that are shown, including who struck an entry out or moved it, and that each move has a new id.
- **Totals.** The tests check the number of whole chapters, the longest stretch, and that "Last heard" is the latest time.
- **Privacy.** The tests check that no reply, refusal, name or cursor tells a student whether another was heard, in what or by whom, or had an entry moved. Nor may one tell them whose record an entry of theirs came from or went to, or what became of it. A query that's added later would need a sign-in, but only these tests would notice if it gave such things away. They don't cover timing, or the counter in an entry's or a move's id, which hints at how busy the whole school has been.
- **Codes and accounts.** The tests check what a code, a password and a closed account do, including that a code which is marked as ended is refused for good, and how long codes and sessions last. They check that a teacher's valid change to a person, such as appointing a senior, is accepted and does what was asked. A plain model is compared with generated orders of giving, using, closing, reopening and restarting. It also checks who is named before a closing, and who then needs a new code.
- **Chapters and refusals.** The tests check which missing chapter a refusal gives, how many entries it says are in a correction's way, and whose it names. Two plain models are compared with generated recordings, moves, strikes and changes to the chapters. They also check that a valid or harmless change is accepted and does what was asked. The standard verse counts are checked only by their totals for the Quran and its last two juz.
- **Races and faults.** Each race is tried in over a hundred orders, and generated calls from three computers at once are compared with a plain model. Other tests lose replies, and crash and restart the server.
- **Upgrades.** The server is started on earlier releases' data, with codes whose giver isn't known, chapters that share a name, entries that each lie in one chapter, and a move that doesn't say whom it came from.
- **Printing.** test/slips.py checks in Chromium that a slip takes one sheet, with nobody else's name. No other browser has been tried.
- **Size.** With `STUDENTS=300`, test/large_school.py makes 200,000 entries. The server took about 150 MB, and 0.2 s to list the students.

## Limits
- A move that an earlier release saved leaves no line, and doesn't say whom the entry came from. That release kept only an entry's last move.
- A new person may take a closed account's name. Their entries then read alike, until a teacher renames one of the two.
- Teachers hand out the codes for choosing a password, so they could sign in as a student, a senior or a teacher who hasn't used their code yet. Any teacher can close another's account, which ends the unused codes that they gave. But a password that was already chosen stays, and nobody can tell who really chose it. So a teacher who used a code before they left can still sign in as that person. If in doubt, give a student or a senior a new code, or close that teacher's account too.
- Stet's pages are experimental, and have been tried mostly in Chromium.

## Putting it online
For a hosting service, run `stet release --verify --target x86_64-linux-gnu` and then `stet deploy docker`, which adds a Dockerfile and out/backup. `stet help deploy` lists the other kinds of host. Ship everything in out/, and give it these settings.
- HOST=0.0.0.0 serves other machines, and PORT is 8080 by default. HOSTS lists the names that people call it by, separated by commas, such as notes.example.com or a router's nas.lan or nas.fritz.box. The server refuses any other, apart from an address or a local name such as localhost.
- STET_BEHIND_PROXY=https says that a proxy in front of it handles TLS. With no proxy, as on a local network, set it to `none`. Passwords and cookies then travel unencrypted.
- DATA is the folder that it saves in, which has to be on a disk that lasts. After the first start, set DATA_THERE=1, so that it won't start empty if that disk is missing. Back it up with `out/backup --from FOLDER --to NEW_FOLDER`, and never with cp.
- TEACHER_USERNAME and TEACHER_PASSWORD add a teacher. A teacher's forgotten password can't be replaced, so another teacher adds a new account for them, or a new username here does.

## Upgrading
Back up the data before you upgrade, since an earlier release may refuse it afterward. One from before moves left lines does so once an entry has been moved, and one from before recitations ran on does so once any entry has been saved. `stet doc STORE-MIGRATIONS.going` says more about going back.

If you're coming from that older release, chapters that were recorded separately will show an unheard join between them.

## Stet's parts
Tables are extra/data_table, and the dialogs, menus, toasts and the pickers for chapters and students are Stet's widgets. Entries are a plain list and not a data table, since they have just one order and are paged by a cursor, which new entries can't shift. The beads and the threads between chapters have a legend in place of tooltips, which need a pointer or a keyboard.
