# Reviews

## 2027-01-08, at d9403ec
Two small bugs, both on the page and both to do with moving an entry. I found none in the stretches, the joins, the suggestion or who may do what.

### What I tried
All of it was on the built server, and in Chromium, except that lost replies were tried in a scene.
- 3,000 random recordings, moves and strikes by three listeners, with ten kills and restarts. Each was accepted or refused as a verse-by-verse model of my own said, and every list, total, suggestion and "Last heard" matched it at 120 checks.
- A hundred races of six moves and two strikes. Just one was saved each time.
- A student sending other lists' cursors and made-up ones, and turning a page after its last entry was moved away.
- A double press, a slow network, a lost reply, a reload over a half-filled form, and a session that ends under a dialog before someone else signs in.
- Arabic, accented and oddly spaced names and usernames, and a phone's width.
- Settings that name a student's or a closed teacher's username, which give nobody a way in. A data file cut short, after which the store starts with what's left and warns in its log.
- 1,200 students, and the whole Quran in small pieces. A record opens in 0.5 s with 1,287 unheard joins, and in 3 s with 3,144. With all 6,235 it takes 15 s, which I doubt that a real student would reach.

I didn't start it on an earlier release's data.

### Bugs
**1. "Wrong student" misses a student whose name was saved with a stray space, and Enter picks someone else.**
- Input: on People, add "Abdul Rahman" with two spaces between the words. The list of students shows the name with one, and its search finds him by that. Record An-Nas 1–6 for Yusuf, press "Wrong student", and type `Abdul Rahman` with one space.
- Right answer: he's offered, and Enter picks him. NOTES.md says that spacing doesn't tell names apart, and that Enter picks the one whose name was typed.
- What it did: it said "It can't be moved to anyone of that name." Once the school also had an "Abdul Rahman Khan", only he was offered, and Enter and "Move it" gave him the entry.
- Likewise, with "Umar" saved with a space before it, typing `Umar` and Enter picks "Umar Farooq". With "Hasan" saved with a space after it, typing `Hasan` and Enter picks "Hasán". The wrong name does show in the field before "Move it" is pressed.

**2. Moving the only entry on a list's last page makes the record say that it has no entries.**
- Input: record Al-Mulk 1, 2, … 11 for Yusuf, as eleven entries. On his record, or on its screen for Al-Mulk, press "Older entries" and move Al-Mulk 1 to Zayd.
- Right answer: his other ten entries, or words to say that there are no older ones.
- What it did: it said "There are no entries yet.", on a screen that also counted ten verses heard, and said so again after a reload. Nothing is lost, and "Newest entries" brings them back.

### For the owner to decide
README.md or NOTES.md names each of these, so they aren't bugs. I tried each, and it could hurt someone.
1. **Should a move leave a trace on the record that it came from?** Bilal, a senior, recorded all of Juz Amma for Yusuf and then moved it to Zayd. Yusuf's record lost it without a word, where a strike would have told him who did it. The register doesn't say whose it was either. So if the wrong entry is moved, by mistake or out of spite, not even a teacher can see whom to give it back to.
2. **Should closing a teacher's account point out the accounts that they added?** Hamid added a second teacher and used that code himself. After his own account was closed, he signed in as the other and closed the first teacher's. Restarting with the same settings didn't let that teacher back in.
3. **Should more look-alike names count as one?** The school accepted both Sa'd and Sa’d, which differ only in the apostrophe that a computer or a phone types. It also accepted علي beside علی, with a Persian yeh, and beside عـلي, with a stretched letter. A listener can't tell such a pair apart when recording or moving an entry.

## 2027-01-08, again, at 7eccdcb
Two more small bugs, both on the page. I found no lost data, and none in upgrades, accounts, codes or how a record is drawn. The code hasn't changed since the review above, so its two bugs are still open.

### What I tried
I looked where that review didn't, on the built server and in Chromium.
- Four earlier releases, back to the first, each built from its commit and filled with random entries. I upgraded from each, and through all four in turn, and then recorded, moved and struck out. Every list and total matched a model of my own. Going back worked until something new had been saved, and was then refused with nothing lost. A tab left open over the upgrade asked for a reload, and couldn't strike out an entry that had been moved.
- The page against a verse-by-verse model, for 25 random records on short chapters with numbers missing. All 400 checks of totals, suggestions, beads, threads and the form's preview matched.
- The form for recording, with Arabic digits, numbers such as `1.5` and `1e2`, and all 114 chapters by their Arabic names, with and without the article.
- Correcting or removing a chapter while another teacher changes it. An appointment or an account ending under an open screen, and two teachers closing each other's accounts at once, 25 times.
- A code after its holder is appointed or renamed, a slip whose reply is lost or whose row leaves a filtered list, and printing a slip.
- Back after signing out, another senior signing in behind a filled form, ten tabs, saving while offline, and plain HTTP under a name in HOSTS.
- A data file that can't grow, after which every accepted entry was there and no other. A second server on the same folder, and DATA_THERE with no data, both of which refuse to start.

I couldn't try out/backup, since this copy of Stet lacks the tool that `stet deploy docker` needs.

### Bugs
**1. With Arabic chapter names, typing Al-Hajj without its article records Al-Hijr.**
- Input: add chapter 15 as `الحجر`, with 99 verses, and chapter 22 as `الحج`, with 78. Press "Record a recitation", type `حج` and Enter, give verses 1 and 5, and press Enter.
- Right answer: an entry for chapter 22. NOTES.md says that Enter picks the chapter whose name was typed, "with or without its article, before any whose name only contains those letters".
- What it did: it put chapter 15 first, and credited the student with its verses 1–5. The field does show "15 الحجر" before it's saved, but that name is only one letter longer. Of the 114 usual Arabic names, only this one went wrong.

**2. A slip prints with a blank second page, once People has a page's worth of rows.**
- Input: in a school of 25 people, give one a new code and print the slip. I used Chromium's printing to PDF, with its default margins.
- Right answer: one page, as in a school of 14. Every student's code goes on paper, so it's a wasted sheet for each.
- What it did: it made two pages, with the slip on the first and nothing on the second. It did so on Letter paper with 16 people and more, and on A4 with 49.

### For the owner to decide
1. **Should an entry show that its listener's account is closed?** NOTES.md lets a new person take a closed account's name. I closed Bilal, a senior, and added another Bilal. The register then said "Heard by Bilal" for the entries of both, with nothing to tell them apart until the name is pressed. So a teacher who doubts the first Bilal's entries could strike out the second's, which can't be undone.
