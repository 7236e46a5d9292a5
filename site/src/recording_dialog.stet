// The form in which a listener records a clean recitation.
import calls
import editing { Draft }
import widgets/combobox
import widgets/dialog
import widgets/toasts
import ../../share/citations { Citation }
import ../../share/line { Line }
import ../../share/quran { Verse }
import ../../share/stretches { Span }
import ../../src/chapters { ListedChapter }
import ../../src/entries
import ../../src/students { Record }
import ./chapter_search
import ./effect
import ./layout { Field }
import ./wording

// What the form starts with.
pub data Prefill { chapter_id: Text? = none, verses: Citation? = none }

pub fn prefill_for(line: Line, span: Span) -> Prefill {
  verses = line.cite(span)
  Prefill { chapter_id: verses.from.chapter_id, verses }
}

data Heard { chapter_id: Text?, first: Verse, last: Verse }

pub view RecordingDialog(record: Record, prefill: Prefill, on.close) {
  live chapters =
    record.line.chapters.map((id, placed) => ListedChapter { id, chapter: placed.chapter })
  var draft = Draft<Heard>.blank().preset((edit new) => {
    new.chapter_id.set(prefill.chapter_id)
    if prefill.verses is some(verses) {
      new.first.set(verses.from.verse)
      new.last.set(verses.to.verse)
    }
  })

  action save(heard: Heard) {
    skip if running

    listed = @chapters.first_where(it => it.id == heard.chapter_id)
      else fail calls.invalid("Choose a chapter.")
    _ = await Server.entries.record(record.student_id, listed.id, heard.first, heard.last)
    count = wording.verses(heard.last - heard.first + 1)
    toasts.show("Recorded {count} of {listed.chapter.name} for {record.name}.", kind: :success)
    await on.close()
  }

  <dialog.Dialog aria-label="Record a clean recitation" on.close={on.close()}>
    <form edits={edit @draft} key={record.student_id} on.submit={save(form)}>
      <hgroup>
        <h2>"{record.name} recited"</h2>
        <p>"Record only what you heard in one go, from memory and without a slip."</p>
      </hgroup>
      <ChapterField
        chapters={@chapters}
        initial_id={prefill.chapter_id}
        chosen={edit @draft.chapter_id}
      />
      <div class="verse-range">
        <Field
          label="From verse"
          inputmode="numeric"
          value={edit @draft.first}
          required
          autofocus={prefill.chapter_id is not none}
        />
        <Field label="To verse" inputmode="numeric" value={edit @draft.last} required/>
      </div>
      <div class="stack effect" role="status">
        if @draft.value() is some(heard) {
          <Effect record={record} heard={heard}/>
        }
      </div>
      <footer>
        <button type="button" on.click={on.close()}>"Cancel"</button>
        <button class="primary">"Record"</button>
      </footer>
    </form>
  </dialog.Dialog>
}

view ChapterField(chapters: [ListedChapter], initial_id: Text?, edit chosen: Draft<Text?>) {
  var search = ""

  <div>
    <label>
      "Chapter"
      <combobox.SelectField
        value={edit @chosen}
        options={chapter_search.matches(chapters, @search).map(option_for)}
        saved={chapters.first_where(it => it.id == initial_id).map(option_for)}
        mode={:auto_highlight}
        on.search={@search = value}
        style.width="100%"
        placeholder="Type its name or number"
        required
      />
    </label>
  </div>
}

fn option_for(listed: ListedChapter) -> combobox.Option {
  combobox.Option { value: listed.id, label: chapter_search.label(listed.chapter) }
}

view Effect(record: Record, heard: Heard) {
  placed = record.line.chapters.get(heard.chapter_id else return) else return

  if heard.first <= heard.last <= placed.chapter.verse_count {
    span = Span { first: placed.position(heard.first), last: placed.position(heard.last) }
    <p class="alert success">{effect.describe(record.line, record.stretches, span)}</p>
    for warning in effect.missed_joins(record.line, record.stretches, span) {
      <p class="alert warning">{warning}</p>
    }
  }
}
