# Joining the Passages

A boarding school's record of Quran memorization, which tracks the joins between passages as carefully as the passages themselves. Teachers and appointed seniors record each range of verses that they hear without a slip. Students see their unbroken stretches, the joins that nobody has heard, and the short recitation that would unite the most. NOTES.md has the rules.

## Starting it
    TEACHER_USERNAME=ustadh TEACHER_PASSWORD='a long password' stet run --watch

Open http://127.0.0.1:8081 and sign in. Enter the chapters, or add a whole juz at once, and then add your students. Each gets a slip with a code for choosing their password, so nobody needs email. That command and the tests need Node 22.15 or later.

The server is in src/, the page in site/, and the working out of stretches and joins in share/. Begin with share/stretches.stet, src/state.stet and src/access.stet. To check a change, run `stet prove --thorough` and `stet test --thorough --scripts`.

## What's proved
These take Stet's store and its sign-in on trust.
- **For every mutation:** Nobody records their own recitation. Only a teacher or a senior records one, under their own name. Only a teacher strikes out another listener's entry, or changes a chapter or a name. An entry never changes, but to be struck out once, and one that stands never has a verse that its chapter lacks.
- **Given a student's entries,** a verse is heard exactly if one that stands has it, and is joined to the next exactly if a single one has both. Fetching those entries is only tested.
- **An unheard join** is found exactly where two neighboring verses are heard but not joined.
- **If any stretches touch,** the suggestion is for a touching pair with the most verses. A recitation unites the pair exactly if it includes the suggested verses.
- **An export can open an entry** only for its student, a senior or a teacher.

## What's only tested
- Everything on the page, including its totals, lists and drawings.
- Ties between suggestions, and which short gap is suggested when no stretches touch.
- That a valid entry is accepted, and saved as it was sent.
- Accounts, codes and appointments, and that no reply tells a student what another has recited.
- Races, lost replies, crashes and restarts.
- The standard verse counts, but only by their totals for the Quran and its last two juz.
- Size. With `STUDENTS=300`, test/large_school.py makes 200,000 entries. The server took 90 MB, and 0.2 s to list the students.

## Stet's parts
Tables are extra/data_table, and the dialogs, menus, toasts and chapter picker are Stet's widgets. Entries are a plain list and not a data table, since they have just one order and are paged by a cursor, which new entries can't shift. The beads have a legend in place of tooltips, which need a pointer or a keyboard.

## Putting it online
Stet's pages are experimental, and `stet doc KNOWN.pages` lists their known bugs.

For a hosting service, run `stet release --verify --target x86_64-linux-gnu` and then `stet deploy docker`, which adds a Dockerfile and out/backup. Ship everything in out/, and give it these settings. `stet doc DEPLOY BACKUPS` has the rest.
- HOST=0.0.0.0 serves other machines, and PORT is 8080 by default. HOSTS lists the names that people call it by, separated by commas, such as notes.example.com or a router's nas.lan or nas.fritz.box. The server refuses any other, apart from an address or a local name such as localhost.
- STET_BEHIND_PROXY=https says that a proxy in front of it handles TLS. With no proxy, as on a local network, set it to `none`. Passwords and cookies then travel unencrypted.
- DATA is the folder that it saves in, which has to be on a disk that lasts. After the first start, set DATA_THERE=1, so that it won't start empty if that disk is missing. Back it up with `out/backup --from FOLDER --to NEW_FOLDER`, and never with cp.
- TEACHER_USERNAME and TEACHER_PASSWORD add a teacher. A teacher's forgotten password can't be replaced, so another teacher adds a new account for them, or a new username here does.

Teachers hand out the codes for choosing a password, so could sign in as a student, a senior or a teacher who hasn't used their code yet. Any teacher can close another's account.
