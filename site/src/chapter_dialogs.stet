// The forms that add a chapter and correct one.
import calls { Edit, LateEdit }
import editing { Draft }
import form_state
import widgets/dialog
import ../../share/quran { Chapter }
import ../../src/chapters { ListedChapter }
import ./layout { Field }

pub view NewChapterDialog(on.close) {
  var draft = Draft<Chapter>.blank()

  <dialog.Dialog aria-label="New chapter" on.close={on.close()}>
    // A form that edits a draft needs a key, and starts afresh when that changes. This one is only
    // ever for one new chapter, so any constant will do.
    <form
      edits={edit @draft}
      key={1}
      on.submit={
        _ = await Server.chapters.add(form)
        on.close()
      }
    >
      <h2>"New chapter"</h2>
      <ChapterFields chapter={edit @draft}/>
      <footer>
        <button type="button" on.click={on.close()}>"Cancel"</button>
        <button class="primary">"Add"</button>
      </footer>
    </form>
  </dialog.Dialog>
}

pub view EditChapterDialog(listed: ListedChapter, on.close) {
  var draft = Draft.of(listed.chapter)

  // Only the server knows what entries the chapter has by now, so it says when to ask.
  action save(change: Edit<Chapter>) {
    skip if running

    var confirmed_entries = 0
    loop {
      await Server.chapters.update(listed.id, change, confirmed_entries) catch refusal {
        if refusal.code != "unconfirmed" { fail refusal }
        confirmed_entries = await Server.chapters.entry_count(listed.id)
        if not await confirm_correction(change, confirmed_entries) { return }
        continue
      }

      on.close()
      return
    }
  }

  <dialog.Dialog aria-label="Edit chapter" on.close={on.close()}>
    <form edits={edit @draft} key={listed.id} on.submit={save(form)}>
      <h2>"Edit chapter"</h2>
      <ChapterFields chapter={edit @draft}/>
      <footer>
        <button type="button" on.click={on.close()}>"Cancel"</button>
        <button class="primary">"Save"</button>
      </footer>
    </form>
  </dialog.Dialog>
}

fn confirm_correction(change: Edit<Chapter>, entry_count: Int) -> Bool {
  LateEdit { was, now } = form_state.for_later(change)
  entries = entry_count.with_noun("entry", "entries")
  await dialog.confirm(
    "Is this still the same chapter?",
    detail: "Chapter {was.number}, {was.name}, will become chapter {now.number}, {now.name}, and its {entries} will go with it. If that's a different chapter, add it instead.",
    accept: "Yes, correct it",
    decline: "No, go back",
    is_destructive: true,
  )
}

view ChapterFields(edit chapter: Draft<Chapter>) {
  <Field label="Number in the Quran" inputmode="numeric" value={edit @chapter.number} required/>
  <Field label="Name" value={edit @chapter.name} required dir="auto"/>
  <Field label="Verse count" inputmode="numeric" value={edit @chapter.verse_count} required/>
}
