// The forms that add a chapter and correct one.
import editing { Draft }
import widgets/dialog
import ../../share/quran { Chapter }
import ../../src/chapters { ListedChapter }
import ./layout { Field }

pub view NewChapterDialog(on.close) {
  var draft = Draft<Chapter>.blank()

  <dialog.Dialog aria-label="New chapter" on.close={on.close()}>
    <form
      edits={edit @draft}
      key={1}
      on.submit={
        _ = await Server.chapters.add(form)
        on.close()
      }
    >
      <h2>"New chapter"</h2>
      <ChapterFields chapter={edit @draft}/>
      <footer>
        <button type="button" on.click={on.close()}>"Cancel"</button>
        <button class="primary">"Add"</button>
      </footer>
    </form>
  </dialog.Dialog>
}

pub view EditChapterDialog(listed: ListedChapter, on.close) {
  var draft = Draft.of(listed.chapter)

  <dialog.Dialog aria-label="Edit chapter" on.close={on.close()}>
    <form
      edits={edit @draft}
      key={listed.id}
      on.submit={
        await Server.chapters.update(listed.id, form)
        on.close()
      }
    >
      <h2>"Edit chapter"</h2>
      <ChapterFields chapter={edit @draft}/>
      <footer>
        <button type="button" on.click={on.close()}>"Cancel"</button>
        <button class="primary">"Save"</button>
      </footer>
    </form>
  </dialog.Dialog>
}

view ChapterFields(edit chapter: Draft<Chapter>) {
  <Field label="Number in the Quran" inputmode="numeric" value={edit @chapter.number} required/>
  <Field label="Name" value={edit @chapter.name} required dir="auto"/>
  <Field label="Verse count" inputmode="numeric" value={edit @chapter.verse_count} required/>
}
