# Reviews

## 2027-01-08, at d9403ec
Two small bugs, both on the page and both to do with moving an entry. I found none in the stretches, the joins, the suggestion or who may do what.

### What I tried
All of it was on the built server, and in Chromium, except that lost replies were tried in a scene.
- 3,000 random recordings, moves and strikes by three listeners, with ten kills and restarts. Each was accepted or refused as a verse-by-verse model of my own said, and every list, total, suggestion and "Last heard" matched it at 120 checks.
- A hundred races of six moves and two strikes. Just one was saved each time.
- A student sending other lists' cursors and made-up ones, and turning a page after its last entry was moved away.
- A double press, a slow network, a lost reply, a reload over a half-filled form, and a session that ends under a dialog before someone else signs in.
- Arabic, accented and oddly spaced names and usernames, and a phone's width.
- Settings that name a student's or a closed teacher's username, which give nobody a way in. A data file cut short, after which the store starts with what's left and warns in its log.
- 1,200 students, and the whole Quran in small pieces. A record opens in 0.5 s with 1,287 unheard joins, and in 3 s with 3,144. With all 6,235 it takes 15 s, which I doubt that a real student would reach.

I didn't start it on an earlier release's data.

### Bugs
**1. "Wrong student" misses a student whose name was saved with a stray space, and Enter picks someone else.**
- Input: on People, add "Abdul Rahman" with two spaces between the words. The list of students shows the name with one, and its search finds him by that. Record An-Nas 1–6 for Yusuf, press "Wrong student", and type `Abdul Rahman` with one space.
- Right answer: he's offered, and Enter picks him. NOTES.md says that spacing doesn't tell names apart, and that Enter picks the one whose name was typed.
- What it did: it said "It can't be moved to anyone of that name." Once the school also had an "Abdul Rahman Khan", only he was offered, and Enter and "Move it" gave him the entry.
- Likewise, with "Umar" saved with a space before it, typing `Umar` and Enter picks "Umar Farooq". With "Hasan" saved with a space after it, typing `Hasan` and Enter picks "Hasán". The wrong name does show in the field before "Move it" is pressed.

**2. Moving the only entry on a list's last page makes the record say that it has no entries.**
- Input: record Al-Mulk 1, 2, … 11 for Yusuf, as eleven entries. On his record, or on its screen for Al-Mulk, press "Older entries" and move Al-Mulk 1 to Zayd.
- Right answer: his other ten entries, or words to say that there are no older ones.
- What it did: it said "There are no entries yet.", on a screen that also counted ten verses heard, and said so again after a reload. Nothing is lost, and "Newest entries" brings them back.

### For the owner to decide
README.md or NOTES.md names each of these, so they aren't bugs. I tried each, and it could hurt someone.
1. **Should a move leave a trace on the record that it came from?** Bilal, a senior, recorded all of Juz Amma for Yusuf and then moved it to Zayd. Yusuf's record lost it without a word, where a strike would have told him who did it. The register doesn't say whose it was either. So if the wrong entry is moved, by mistake or out of spite, not even a teacher can see whom to give it back to.
2. **Should closing a teacher's account point out the accounts that they added?** Hamid added a second teacher and used that code himself. After his own account was closed, he signed in as the other and closed the first teacher's. Restarting with the same settings didn't let that teacher back in.
3. **Should more look-alike names count as one?** The school accepted both Sa'd and Sa’d, which differ only in the apostrophe that a computer or a phone types. It also accepted علي beside علی, with a Persian yeh, and beside عـلي, with a stretched letter. A listener can't tell such a pair apart when recording or moving an entry.
