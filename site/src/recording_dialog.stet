// The form in which a listener records a clean recitation.
import calls
import editing { Draft }
import widgets/combobox
import widgets/dialog
import widgets/toasts
import ../../share/chain { Chain, Placed }
import ../../share/citations { Citation, Place }
import ../../share/quran { Verse }
import ../../share/stretches { Span }
import ../../src/chapters { ListedChapter }
import ../../src/entries
import ../../src/students { Record }
import ./chapter_search
import ./effect
import ./layout { Field }
import ./wording

// What the form starts with.
pub data Prefill { chapter_id: Text? = none, verses: Citation? = none }

// This is none unless it runs on.
fn Prefill.last_chapter_id(self) -> Text? {
  verses = try @verses
  if verses.runs_on() { verses.to.chapter_id } else { none }
}

pub fn prefill_for(chain: Chain, span: Span) -> Prefill {
  verses = chain.cite(span)
  Prefill { chapter_id: verses.from.chapter_id, verses }
}

data Heard { chapter_id: Text?, first: Verse, runs_on: Bool, last_chapter_id: Text?, last: Verse }

// The chapter in which it ends.
fn Heard.last_id(self) -> Text? {
  if @runs_on { @last_chapter_id } else { @chapter_id }
}

pub view RecordingDialog(record: Record, prefill: Prefill, on.close) {
  var draft = Draft<Heard>.blank().preset((edit new) => {
    new.chapter_id.set(prefill.chapter_id)
    new.runs_on.set(prefill.last_chapter_id() is not none)
    new.last_chapter_id.set(prefill.last_chapter_id())
    if prefill.verses is some(verses) {
      new.first.set(verses.from.verse)
      new.last.set(verses.to.verse)
    }
  })

  live runs_on = @draft.runs_on.value() == true

  action save(heard: Heard) {
    skip if running

    from = place(record.chain, heard.chapter_id, heard.first)
    to = place(record.chain, heard.last_id(), heard.last)
    _ = await Server.entries.record(
      record.student_id, from.chapter_id, from.verse, to.verse, to.chapter_id,
    )
    toasts.show("Recorded {what(Citation { from, to })} for {record.name}.", kind: :success)
    await on.close()
  }

  <dialog.Dialog aria-label="Record a clean recitation" on.close={on.close()}>
    <form edits={edit @draft} key={record.student_id} on.submit={save(form)}>
      <hgroup>
        <h2>"{record.name} recited"</h2>
        <p>"Record only what you heard in one go, from memory and without a slip."</p>
      </hgroup>
      <div class="verse-range" class.runs-on={@runs_on}>
        <ChapterField label="Chapter" chain={record.chain} chosen={edit @draft.chapter_id}/>
        <Field
          label="From verse"
          inputmode="numeric"
          value={edit @draft.first}
          required
          autofocus={prefill.chapter_id is not none}
        />
        if @runs_on {
          <ChapterField
            label="To chapter"
            chain={record.chain}
            chosen={edit @draft.last_chapter_id}
            autofocus={prefill.last_chapter_id() is none}
          />
        }
        <Field label="To verse" inputmode="numeric" value={edit @draft.last} required/>
      </div>
      // This comes last, so that it's not in the way of a recitation within one chapter.
      <label>
        <input type="checkbox" checked={edit @draft.runs_on}/> "It ends in a later chapter"
      </label>
      <div class="stack effect" role="status">
        if @draft.value() is some(heard) {
          <Effect record={record} heard={heard}/>
        }
      </div>
      <footer>
        <button type="button" on.click={on.close()}>"Cancel"</button>
        <button class="primary">"Record"</button>
      </footer>
    </form>
  </dialog.Dialog>
}

fn place(chain: Chain, chapter_id: Text?, verse: Verse) -> Place {
  placed = find(chain, chapter_id) else fail calls.invalid("Choose a chapter.")
  placed.place(verse)
}

fn find(chain: Chain, chapter_id: Text?) -> Placed? { copy chain.chapters.get(try chapter_id) }

fn what(verses: Citation) -> Text {
  if verses.runs_on() { return verses.text() }
  "{wording.verses(verses.to.verse - verses.from.verse + 1)} of {verses.from.chapter_name}"
}

view ChapterField(label: Str, chain: Chain, edit chosen: Draft<Text?>, autofocus: Bool = false) {
  var search = ""
  live chapters = chain.chapters.map((id, placed) => ListedChapter { id, chapter: placed.chapter })
  live picked = @chapters.first_where(it => it.id == @chosen.value())

  <div class="chapter-field">
    <label>
      {label}
      <combobox.SelectField
        value={edit @chosen}
        options={chapter_search.matches(@chapters, @search).map(option_for)}
        saved={@picked.map(option_for)}
        mode={:auto_highlight}
        on.search={@search = value}
        style.width="100%"
        placeholder="Type its name or number"
        required
        autofocus={autofocus}
      />
    </label>
    <small class="muted last-verse" aria-live="polite">
      if @picked is some(listed) { "Its last verse is {listed.chapter.verse_count}." }
    </small>
  </div>
}

fn option_for(listed: ListedChapter) -> combobox.Option {
  combobox.Option { value: listed.id, label: chapter_search.label(listed.chapter) }
}

view Effect(record: Record, heard: Heard) {
  (some(first_id), some(last_id)) = (heard.chapter_id, heard.last_id()) else return
  span = record.chain.recitation(first_id, heard.first, last_id, heard.last) else return

  if first_id != last_id {
    <p>"{record.chain.cite(span).text()} is {wording.verses(span.length())}."</p>
  }
  <p class="alert success">{effect.describe(record.chain, record.stretches, span)}</p>
  for warning in effect.missed_joins(record.chain, record.stretches, span) {
    <p class="alert warning">{warning}</p>
  }
}
